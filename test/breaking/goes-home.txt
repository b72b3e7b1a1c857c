23:00 publish m4 wales weather 4 Floods close the M4
23:00 breaking m4
23:00 pin m4 uk-6
23:01 publish a uk politics 3 A
23:01 breaking a
23:02 publish b uk business 3 B
23:02 breaking b
23:03 publish c uk health 3 C
23:03 breaking c
23:04 publish d uk world 3 D
23:04 breaking d
23:05 publish e uk crime 3 E
23:05 breaking e
23:06 unpin m4
23:08 publish f uk science 3 F
23:08 breaking f
