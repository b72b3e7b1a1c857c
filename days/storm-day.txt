# An invented day with a storm, a resignation and a cup replay. None of it happened.

# The early shift starts from last night's stories.
06:00 publish storm uk weather 4 Storm Idris brings 90mph winds to western coasts
06:00 publish rail-strike uk business 4 Rail strike halts most morning services
06:00 publish waiting-lists uk health 3 Hospital waiting lists fall for a third month
06:00 publish summit uk world 3 Leaders arrive for Arctic shipping summit
06:00 publish housing-bill uk politics 3 Rebel MPs threaten to sink housing bill
06:00 publish test-match uk sport 3 Late wickets keep England in the third Test
06:00 publish hoard uk culture 2 Allotment holder digs up Roman silver
06:00 publish trams england business 3 Leeds tram line gets the go-ahead
06:00 publish badgers england science 2 Badger setts close a Cotswold bypass
06:00 publish ferries scotland weather 4 Island ferries cancelled until Saturday
06:00 publish holyrood scotland politics 3 Holyrood to vote on tourist tax
06:00 publish steel wales business 4 Steelworks furnace plan promises 400 jobs
06:00 publish choir wales culture 2 Valleys choir tops the album chart
06:00 publish stormont ni politics 3 Stormont parties meet over budget gap
06:00 publish lough ni science 2 Algae returns early to Lough Neagh
06:25 readers rail-strike 42000
06:40 publish school-closures uk weather 3 Which schools are closed today?
06:50 readers school-closures 65000
07:05 publish retail uk business 3 Christmas sales were the best in six years
07:10 readers hoard 18000
07:15 publish power-cuts ni weather 4 Thirty thousand homes without power
07:20 pin storm uk-1
07:35 publish comet uk science 2 How to see this week's green comet

# Breaking news has to go below the pinned storm coverage.
07:52 publish bridge uk weather 5 Severn crossings shut after lorries overturn
07:52 breaking bridge
07:58 publish m4-queues wales weather 3 Twelve-mile queues on the M4
08:05 readers bridge 120000
08:10 publish housing-interview uk politics 3 Minister insists housing bill will pass
08:20 readers comet 30000
08:30 publish dentists england health 3 Norfolk town's last NHS dentist closes
08:45 publish curling scotland sport 2 Perth rink reaches European final
09:00 unpin storm
09:10 publish inflation uk business 4 Inflation drops to 2.1%
09:15 readers rail-strike 9000

# An editor pins a court story, and the lawyers pull it twelve minutes later.
09:30 publish fraud-trial uk crime 4 Former charity boss goes on trial for fraud
09:34 pin fraud-trial uk-2
09:46 withdraw fraud-trial
09:47 pin fraud-trial uk-2
10:00 publish vaccine uk health 4 Norovirus vaccine passes its final trial
10:10 readers school-closures 4000
10:15 publish shipyard ni business 3 Belfast yard wins wind farm order

# A Welsh story breaks at home, and then is promoted to every edition.
10:38 publish river-rescue wales weather 5 Forty rescued as river floods Powys village
10:38 breaking river-rescue
10:50 readers river-rescue 85000
10:55 pin river-rescue uk-3
11:05 publish ceasefire uk world 4 Border ceasefire agreed after night of talks
11:20 publish bank-raid england crime 3 Digger used in village cash machine raid
11:30 publish nurses scotland health 4 Nurses accept 5% pay offer
11:45 readers vaccine 26000
12:00 unpin river-rescue

# One story spawns three more, and politics reaches its limit.
12:14 publish resignation uk politics 5 Housing secretary resigns ahead of vote
12:14 breaking resignation
12:16 withdraw housing-interview
12:22 publish letter uk politics 4 The resignation letter in full
12:25 readers resignation 240000
12:31 publish successor uk politics 4 Who could be the next housing secretary?
12:40 publish analysis uk politics 4 Analysis: a bad day for Downing Street
12:45 readers letter 70000
13:00 publish senedd wales politics 3 Senedd recalled over flood defences
13:05 readers analysis 95000
13:20 publish film-awards uk culture 3 Low-budget Cornish film leads nominations
13:35 publish gaa ni sport 3 Derry name a new football manager
13:50 readers film-awards 38000

# A report of a death turns out to be false.
14:07 publish actor uk culture 5 Stage veteran Edith Marlowe reported dead
14:07 breaking actor
14:13 withdraw actor
14:20 publish correction uk culture 2 Correction: Edith Marlowe is alive and well
14:20 pin correction uk-6
14:30 publish whisky scotland business 3 Whisky exports reach a record
14:45 publish mayor england politics 3 Mayor promises a one-pound bus fare
15:00 publish fusion uk science 4 Oxfordshire reactor sets fusion record
15:20 unpin correction
15:25 readers fusion 22000

# Two stories break within minutes of each other.
15:42 publish quake uk world 5 Strong earthquake strikes off Pacific coast
15:42 breaking quake
15:49 publish strike-off uk business 5 Rail strike called off after new offer
15:49 breaking strike-off
15:50 withdraw rail-strike
16:00 readers quake 150000
16:10 readers strike-off 110000
16:18 publish a9-crash scotland weather 4 A9 shut as snow strands drivers
16:18 breaking a9-crash
16:30 publish gp-hours wales health 3 GP surgeries to open on Saturdays
16:45 publish tsunami uk world 4 Tsunami warning lifted
17:00 publish arrests ni crime 3 Five arrested over fuel smuggling
17:15 publish flood-appeal england weather 2 How to help flooded Shropshire towns
17:15 pin flood-appeal england-2
17:30 publish knife-crime uk crime 3 Knife crime falls to a ten-year low
17:45 readers quake 40000
18:00 publish clean-up uk weather 3 Clean-up begins as Storm Idris clears
18:10 publish new-minister uk politics 4 Former mayor named housing secretary
18:30 publish pandas scotland culture 2 Red panda twins born at Highland park
18:45 readers pandas 54000

# A story that's already on the page breaks.
19:00 publish housing-vote uk politics 4 MPs debate housing bill
19:15 unpin flood-appeal
19:30 publish cup-replay uk sport 4 Non-league side host holders in cup replay
19:45 publish scarlets wales sport 3 Scarlets sign a teenage fly-half
20:05 readers cup-replay 60000
20:20 publish museum england culture 3 Hull museum wins European prize
20:40 publish power-back ni weather 3 Power restored to most homes
21:02 breaking housing-vote
21:10 readers housing-vote 130000
21:38 publish cup-shock uk sport 5 Part-timers knock out the holders on penalties
21:40 readers cup-shock 210000
22:15 publish papers uk politics 2 What tomorrow's papers say
22:30 publish ice uk weather 3 Ice warning for the morning commute
23:00 readers papers 33000
