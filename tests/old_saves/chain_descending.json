{"settings":{"warm_up_draws":1000,"target_acceptance":0.9,"max_depth":10,"max_energy_error":1000,"step_size":1,"learns_correlations":false},"tuning":{"step_size":1.419094832456941e-22,"scales":[1]},"draws_made":50,"bounds":[{"low":"-Infinity","high":"Infinity"}],"position":[102],"rng":[2975820088158483851,5001112321053953921,11594523357554730144,16052428999395905170],"tuner":{"search":{"log_center":-48.00426772644601,"shrinkage":0.05,"log_average":-50.30685281944005,"mean_shortfall":0,"count":0},"spreads":[{"mean":0,"squared_deviations":0,"squared_gradients":0}],"arrival":50},"stream":[6423385959715476896,16238661600416281737,4155810409083174737,17139832275046864706]}