{"settings":{"warm_up_draws":1000,"target_acceptance":0.9,"max_depth":10,"max_energy_error":1000,"step_size":1,"learns_correlations":false},"tuning":{"step_size":0.917912545184896,"scales":[512,0.9764266263546618]},"draws_made":100,"bounds":[{"low":"-Infinity","high":"Infinity"},{"low":"-Infinity","high":"Infinity"}],"position":[100000000000000000,0.19132428101480836],"rng":[586357053489177442,8704374829583091374,7384532800501312578,9093094102516254545],"tuner":{"search":{"log_center":-0.08565315958292515,"shrinkage":0.25,"log_average":-0.08565315958292515,"mean_shortfall":0,"count":0},"spreads":[{"mean":0,"squared_deviations":0,"squared_gradients":0,"guess":{"center":100000000000000000,"spread":1,"stride":0.896274249783509,"strikes":0}},{"mean":0,"squared_deviations":0,"squared_gradients":0}],"arrival":0},"stream":[6423385959715476896,16238661600416281737,4155810409083174737,17139832275046864706]}