23:20 publish lead uk world 5 Ceasefire is agreed
23:20 publish strike uk business 4 Rail strike begins
23:20 publish appeal uk weather 1 How to help flooded towns
23:20 pin appeal uk-3
23:20 publish lists uk health 3 Waiting lists fall
23:20 publish hoard uk culture 2 Roman silver is dug up
23:20 publish comet uk science 1 How to see the comet
23:50 publish trial uk crime 5 Charity boss is found guilty
23:50 readers hoard 3000000
