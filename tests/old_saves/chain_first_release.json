{"settings":{"warm_up_draws":200,"target_acceptance":0.9,"max_depth":10,"max_energy_error":1000,"step_size":1},"tuning":{"step_size":0.35411011137488907,"scales":[2.679968836090361,1.0761571428238204,1.4780525123352855]},"draws_made":70,"bounds":[{"low":"-Infinity","high":"Infinity"},{"low":0,"high":"Infinity"},{"low":0,"high":1}],"position":[1.9688876565434348,-0.4356840415472673,-0.16035409130291875],"rng":[17150828513021073289,11341796528219209706,285308917738788537,14972447987807790773],"tuner":{"search":{"log_center":-0.6923685887645331,"shrinkage":0.25,"log_average":-0.7165047521409694,"mean_shortfall":0.022319924039084692,"count":15},"spreads":[{"mean":0.20159394640161027,"squared_deviations":8.978298355679813,"squared_gradients":6.106009265113075},{"mean":-1.7536529773173206,"squared_deviations":32.34700226267166,"squared_gradients":10.413234221501906},{"mean":0.8772767629377394,"squared_deviations":8.045927563443982,"squared_gradients":10.49515021306987}]}}