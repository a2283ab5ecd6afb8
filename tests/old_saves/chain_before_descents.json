{"settings":{"warm_up_draws":1000,"target_acceptance":0.9,"max_depth":10,"max_energy_error":1000,"step_size":1,"learns_correlations":true},"tuning":{"step_size":0.374185826899902,"scales":[2.999387099669725,1.1864924729021722,1.48644476371711],"correlations":{"rows":[[1,-0.013720650132455676,0.01390902097854054],[-0.013720650132455676,1,-0.01006857334404965],[0.01390902097854054,-0.01006857334404965,1]],"factor":[[1],[-0.013720650132455676,0.9999058674495028],[0.01390902097854054,-0.009878662437208825,0.9998544649917157]]}},"draws_made":1000,"bounds":[{"low":"-Infinity","high":"Infinity"},{"low":0,"high":"Infinity"},{"low":0,"high":1}],"position":[0.04596558043591914,-2.421351164853849,1.3949123319897703],"rng":[13856047176160255263,1849988965550213599,9474725763476518057,4125655085256628111],"tuner":{"search":{"log_center":-0.9429289317171425,"shrinkage":0.25,"log_average":-0.9830027415946146,"mean_shortfall":-0.0005001133392702434,"count":100},"spreads":[{"mean":0,"squared_deviations":0,"squared_gradients":0},{"mean":0,"squared_deviations":0,"squared_gradients":0},{"mean":0,"squared_deviations":0,"squared_gradients":0}]},"stream":[2092789425003139053,12918135221727111561,11307387092600937729,1344154044715485647]}