{"warm_up":[{"index":199,"is_warm_up":true,"point":[-2.5838294068717502,1.2239585599896452,0.25728409372046956],"log_density":-4.176390079549252,"hit_depth_limit":false,"gradient_calls":8,"acceptance":0.8375406636759216}],"draws":[{"index":200,"is_warm_up":false,"point":[-1.7705026562516815,0.22305252628746197,0.28787379359182697],"log_density":-1.865487033927504,"hit_depth_limit":false,"gradient_calls":4,"acceptance":0.49035570286721225},{"index":201,"is_warm_up":false,"point":[1.09719687884065,0.1632535002438189,0.9994368192588112],"log_density":-0.39395039492675965,"hit_depth_limit":false,"gradient_calls":8,"acceptance":0.7407951254116778},{"index":202,"is_warm_up":false,"point":[1.09719687884065,0.1632535002438189,0.9994368192588112],"log_density":-0.39395039492675965,"divergence":{"cause":"non_finite_density","point":[4.1564473033287275,0.3393744196268818,0.9960672902199181]},"hit_depth_limit":false,"gradient_calls":2,"acceptance":0},{"index":203,"is_warm_up":false,"point":[0.9610292485723371,0.1356258522312371,0.8906683175094888],"log_density":-0.4383447293340159,"hit_depth_limit":false,"gradient_calls":8,"acceptance":0.997864446343148}]}