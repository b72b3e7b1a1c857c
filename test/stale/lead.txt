22:30 publish storm uk weather 5 Storm brings 90mph winds
23:10 publish retail uk business 2 Christmas sales were the best in six years
23:15 publish comet uk science 1 How to see the green comet
