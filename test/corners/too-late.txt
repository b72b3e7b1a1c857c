23:30 publish trial uk crime 4 Verdict in fraud trial
23:30 publish cup uk sport 2 Cup tie goes to a replay
23:30 pin trial uk-2
23:35 withdraw trial
23:40 pin trial uk-1
23:40 breaking trial
