{"warm_up":[{"index":199,"is_warm_up":true,"point":[-4.035320426473826,0.17681491531287447,0.6152556614974605],"log_density":-1.7440033820059202,"divergence":{"cause":"non_finite_density","point":[4.785220634213256,0.6816043668443593,0.9530870012013287]},"hit_depth_limit":false,"gradient_calls":7,"acceptance":0.779958108803692,"stream":[10905525725756348110,13819372491320860226,10987583248141275951,14119491246550939236]}],"draws":[{"index":200,"is_warm_up":false,"point":[-0.1442300071166822,1.0714715666148364,0.8552319652112721],"log_density":-2.3004813587836854,"hit_depth_limit":false,"gradient_calls":8,"acceptance":0.9975207249749402,"stream":[10905525725756348110,13819372491320860226,10987583248141275951,14119491246550939236]},{"index":201,"is_warm_up":false,"point":[0.33301240894291334,0.3563688029995628,0.8901336043005311],"log_density":-0.8352822754693696,"hit_depth_limit":false,"gradient_calls":8,"acceptance":1,"stream":[10905525725756348110,13819372491320860226,10987583248141275951,14119491246550939236]},{"index":202,"is_warm_up":false,"point":[1.4357063152143346,0.3648893059070918,0.9618955801519997],"log_density":-0.8831420252040023,"hit_depth_limit":false,"gradient_calls":4,"acceptance":0.941187658506172,"stream":[10905525725756348110,13819372491320860226,10987583248141275951,14119491246550939236]},{"index":203,"is_warm_up":false,"point":[-2.9895477810329276,0.7624557642582942,0.6452756829216872],"log_density":-2.4595111630297,"hit_depth_limit":false,"gradient_calls":8,"acceptance":0.9983446902319827,"stream":[10905525725756348110,13819372491320860226,10987583248141275951,14119491246550939236]},{"index":204,"is_warm_up":false,"point":[2.401347226155275,0.03457861070002331,0.5705735075508702],"log_density":-0.9506298529312565,"hit_depth_limit":false,"gradient_calls":8,"acceptance":0.8379583701838345,"stream":[10905525725756348110,13819372491320860226,10987583248141275951,14119491246550939236]},{"index":205,"is_warm_up":false,"point":[3.967333355624676,0.08759983974879415,0.8326332611380454],"log_density":-1.2327913401437607,"hit_depth_limit":false,"gradient_calls":8,"acceptance":0.9841785806604522,"stream":[10905525725756348110,13819372491320860226,10987583248141275951,14119491246550939236]},{"index":206,"is_warm_up":false,"point":[-2.0213587849524304,1.1383605202540872,0.6446296202274688],"log_density":-2.942794363029157,"hit_depth_limit":false,"gradient_calls":8,"acceptance":1,"stream":[10905525725756348110,13819372491320860226,10987583248141275951,14119491246550939236]},{"index":207,"is_warm_up":false,"point":[-2.0213587849524304,1.1383605202540872,0.6446296202274688],"log_density":-2.942794363029157,"hit_depth_limit":false,"gradient_calls":4,"acceptance":0.7671583407045487,"stream":[10905525725756348110,13819372491320860226,10987583248141275951,14119491246550939236]},{"index":208,"is_warm_up":false,"point":[-0.46270856262607285,0.38080261988289893,0.22210423809837412],"log_density":-2.278108106865611,"hit_depth_limit":false,"gradient_calls":8,"acceptance":0.8346035222149267,"stream":[10905525725756348110,13819372491320860226,10987583248141275951,14119491246550939236]},{"index":209,"is_warm_up":false,"point":[-1.7462585538797355,0.3154237257843521,0.114689938179367],"log_density":-2.9657825963648614,"hit_depth_limit":false,"gradient_calls":4,"acceptance":0.9396887180688954,"stream":[10905525725756348110,13819372491320860226,10987583248141275951,14119491246550939236]},{"index":210,"is_warm_up":false,"point":[-2.396310910720181,0.2958781527993321,0.14621735315865955],"log_density":-2.833434348588468,"hit_depth_limit":false,"gradient_calls":4,"acceptance":0.9884519558773799,"stream":[10905525725756348110,13819372491320860226,10987583248141275951,14119491246550939236]},{"index":211,"is_warm_up":false,"point":[-1.0401423779273475,0.45499783433476976,0.3475668405546012],"log_density":-2.0268992967989865,"hit_depth_limit":false,"gradient_calls":4,"acceptance":0.986354921436452,"stream":[10905525725756348110,13819372491320860226,10987583248141275951,14119491246550939236]},{"index":212,"is_warm_up":false,"point":[2.300880855945784,0.22456533072319204,0.4828976516514609],"log_density":-1.4711952501983745,"divergence":{"cause":"non_finite_density","point":[5.068966982092735,0.1373690100316871,0.691090982698513]},"hit_depth_limit":false,"gradient_calls":3,"acceptance":0.49863020776191713,"stream":[10905525725756348110,13819372491320860226,10987583248141275951,14119491246550939236]}]}