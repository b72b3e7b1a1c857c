23:20 publish vote uk politics 5 Housing bill passes
23:20 publish lists uk health 3 Waiting lists fall
23:20 publish hoard uk culture 2 Roman silver is dug up
23:50 publish ice uk weather 1 Ice closes the M62
23:50 breaking ice
