19:02 publish s0 scotland world 4 Words
19:02 pin s0 uk-5
19:03 publish s1 uk crime 3 Words
19:04 publish s2 scotland crime 1 Words
19:11 readers s1 622
19:19 publish s3 uk sport 3 Words
19:24 unpin s0
19:26 unpin s0
19:28 publish s4 ni sport 3 Words
19:35 publish s5 scotland sport 5 Words
19:37 pin s0 scotland-2
19:42 publish s6 uk sport 2 Words
19:43 withdraw s5
19:46 publish s7 uk weather 1 Words
19:49 readers s6 177449
19:56 unpin s7
19:56 publish s8 uk world 3 Words
19:56 breaking s8
19:56 publish s9 uk world 3 Words
19:56 breaking s9
20:02 pin s1 uk-2
20:08 unpin s1
20:12 pin s1 uk-2
20:12 readers s1 490543
20:19 unpin s6
20:23 publish s10 uk sport 5 Words
20:23 readers s3 868808
20:24 readers s3 287
20:29 readers s5 38
20:35 pin s0 scotland-2
20:35 breaking s0
20:40 readers s2 0
20:41 withdraw s8
20:49 publish s11 scotland sport 3 Words
20:50 readers s11 3196
20:56 unpin s11
21:03 pin s2 scotland-2
21:10 unpin s4
21:11 publish s12 uk world 3 Words
21:14 unpin s7
21:20 readers s7 61
21:23 publish s13 scotland world 1 Words
21:38 publish s14 uk world 2 Words
21:42 readers s9 257
21:50 readers s11 1191283
21:57 publish s15 scotland crime 4 Words
22:02 breaking s15
22:10 withdraw s15
22:16 readers s15 959
22:16 publish s16 uk world 1 Words
22:16 pin s10 uk-2
22:19 unpin s3
22:26 breaking s16
22:32 unpin s16
22:32 readers s4 45107
22:33 unpin s4
22:38 publish s17 uk sport 3 Words
22:44 publish s18 uk crime 1 Words
22:52 unpin s18
22:56 pin s18 uk-1
22:56 unpin s18
23:00 readers s8 4168276
23:02 readers s4 1
23:04 unpin s13
23:08 publish s19 scotland crime 5 Words
23:16 withdraw s4
23:22 unpin s7
23:26 readers s3 0
23:28 publish s20 uk sport 3 Words
23:32 readers s20 12
23:34 publish s21 uk crime 2 Words
23:34 pin s12 uk-1
23:40 withdraw s12
23:41 publish s22 ni weather 2 Words
23:43 readers s22 12
23:48 unpin s2
23:48 publish s23 uk sport 4 Words
23:53 readers s23 27
23:57 publish s24 uk crime 1 Words
