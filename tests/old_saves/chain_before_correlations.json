{"settings":{"warm_up_draws":200,"target_acceptance":0.9,"max_depth":10,"max_energy_error":1000,"step_size":1},"tuning":{"step_size":0.6914991536413949,"scales":[2.846868916469256,1.0829915847244378,1.3707689595492065]},"draws_made":70,"bounds":[{"low":"-Infinity","high":"Infinity"},{"low":0,"high":"Infinity"},{"low":0,"high":1}],"position":[-2.1628778519813245,-6.731883363518691,-0.7456821179021884],"rng":[16275010223856172557,14279324960871641372,17099456860091426456,4370990607844160493],"tuner":{"search":{"log_center":-0.37091613925959055,"shrinkage":0.25,"log_average":-0.31768403352200597,"mean_shortfall":-0.00013057036751630818,"count":15},"spreads":[{"mean":-0.19515843351962822,"squared_deviations":3.757526877928394,"squared_gradients":3.5103894687385697},{"mean":-1.97553045630229,"squared_deviations":51.99184844601728,"squared_gradients":7.809532790839022},{"mean":0.7362672626732514,"squared_deviations":29.206096571691038,"squared_gradients":18.134195646502373}]},"stream":[10905525725756348110,13819372491320860226,10987583248141275951,14119491246550939236]}