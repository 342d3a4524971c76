1 to 100: 300 cases, 0 faults, 89 farther, 9b520fc3144dfbe0
101 to 200: 300 cases, 0 faults, 105 farther, 73cdd20ab004b978
201 to 300: 300 cases, 0 faults, 87 farther, 0f799111e3e54591
301 to 400: 300 cases, 0 faults, 97 farther, b9466263274a32d1
401 to 500: 300 cases, 0 faults, 101 farther, 19223ee47936a3f1
501 to 600: 300 cases, 0 faults, 103 farther, 9988c169edb66e00
601 to 700: 300 cases, 0 faults, 88 farther, f95dea5e86a89b5e
701 to 800: 300 cases, 0 faults, 95 farther, a45dfed7609dd3d2
801 to 900: 300 cases, 0 faults, 89 farther, 293491ea2051a3eb
901 to 1000: 300 cases, 0 faults, 90 farther, 35dc5fa766c49df5
1001 to 1100: 300 cases, 0 faults, 80 farther, bdcf6702b0f21ef9
1101 to 1200: 300 cases, 0 faults, 95 farther, 646668f79ec8a4b0
1201 to 1300: 300 cases, 0 faults, 82 farther, 2d16bfcd2341110b
1301 to 1400: 300 cases, 0 faults, 82 farther, adb40c4d691f909a
1401 to 1500: 300 cases, 0 faults, 86 farther, 6409d4dc3c8bb889
1501 to 1600: 300 cases, 0 faults, 75 farther, 855fcb113548d1cf
1601 to 1700: 300 cases, 0 faults, 84 farther, be738f79872a487e
1701 to 1800: 300 cases, 0 faults, 82 farther, e4ddda80a6bac1b8
1801 to 1900: 300 cases, 0 faults, 90 farther, a7434a6c8840161c
1901 to 2000: 300 cases, 0 faults, 95 farther, c148e9393b50a1f3
2001 to 2100: 300 cases, 0 faults, 87 farther, c1225b69988193b7
2101 to 2200: 300 cases, 0 faults, 94 farther, da37d149af85649a
2201 to 2300: 300 cases, 0 faults, 88 farther, d10d551093abfbcb
2301 to 2400: 300 cases, 0 faults, 107 farther, 54f077c6b7219705
2401 to 2500: 300 cases, 0 faults, 92 farther, 349bf3bb1e361ce1
2501 to 2600: 300 cases, 0 faults, 91 farther, 0a4abfabb1a79f6c
2601 to 2700: 300 cases, 0 faults, 91 farther, b4ee847b8aa86d54
2701 to 2800: 300 cases, 0 faults, 88 farther, 5e9b2fa913ba4f47
2801 to 2900: 300 cases, 0 faults, 89 farther, 3890b6ecea8c06af
2901 to 3000: 300 cases, 0 faults, 91 farther, 3b6eff622124c802
3001 to 3100: 300 cases, 0 faults, 88 farther, 44504f2d898cab02
3101 to 3200: 300 cases, 0 faults, 87 farther, 61a4696e624028c0
3201 to 3300: 300 cases, 0 faults, 95 farther, d49140e784c4cde1
3301 to 3400: 300 cases, 0 faults, 98 farther, 4eb83dcd27c2e438
3401 to 3500: 300 cases, 0 faults, 82 farther, 1a04a55cf57e5b04
3501 to 3600: 300 cases, 0 faults, 92 farther, f0f0ff6b397bcb5f
3601 to 3700: 300 cases, 0 faults, 109 farther, 71b32100d7dd144a
3701 to 3800: 300 cases, 0 faults, 74 farther, c11870da22393c0f
3801 to 3900: 300 cases, 0 faults, 101 farther, a79fb26c4d44f6f4
3901 to 4000: 300 cases, 0 faults, 96 farther, 72c110cc0456bf75
4001 to 4100: 300 cases, 0 faults, 87 farther, 83a9293f680fd4ce
4101 to 4200: 300 cases, 0 faults, 92 farther, 26a8c9180eb75e15
4201 to 4300: 300 cases, 0 faults, 97 farther, 50bd35cc6033a75a
4301 to 4400: 300 cases, 0 faults, 95 farther, d51321d4ad83dcb5
4401 to 4500: 300 cases, 0 faults, 93 farther, f6e8bfb66c25e721
4501 to 4600: 300 cases, 0 faults, 100 farther, 4bc7ec98cf8e4ae1
4601 to 4700: 300 cases, 0 faults, 87 farther, b44efa8979f26a11
4701 to 4800: 300 cases, 0 faults, 95 farther, 540943398a510daf
4801 to 4900: 300 cases, 0 faults, 96 farther, 671c94d4a653f97c
4901 to 5000: 300 cases, 0 faults, 83 farther, 1a869aaa82bc0b0e
5001 to 5100: 300 cases, 0 faults, 90 farther, 0e859a871e26dead
5101 to 5200: 300 cases, 0 faults, 92 farther, 1f1dbf7e0ea91a26
5201 to 5300: 300 cases, 0 faults, 88 farther, 544ed07a639e9ea6
5301 to 5400: 300 cases, 0 faults, 97 farther, baa9ce7fe358e886
5401 to 5500: 300 cases, 0 faults, 86 farther, 16c99f4fd52cf1c2
5501 to 5600: 300 cases, 0 faults, 83 farther, c596da19cb3a005b
5601 to 5700: 300 cases, 0 faults, 79 farther, 3c65a0c5c6fe16f7
5701 to 5800: 300 cases, 0 faults, 75 farther, 425b8510be9e4fe2
5801 to 5900: 300 cases, 0 faults, 97 farther, e8efb46a4857f8c4
5901 to 6000: 300 cases, 0 faults, 89 farther, ee8939ed9c7cc1d4
6001 to 6100: 300 cases, 0 faults, 100 farther, 8cbe84367ff703a3
6101 to 6200: 300 cases, 0 faults, 104 farther, 97eb6c8a30ddc3b3
6201 to 6300: 300 cases, 0 faults, 98 farther, d97507ddcee137ee
6301 to 6400: 300 cases, 0 faults, 105 farther, cb282948d21c251c
6401 to 6500: 300 cases, 0 faults, 88 farther, 13cc651604c4ed19
6501 to 6600: 300 cases, 0 faults, 81 farther, c0fcaae6811f71da
6601 to 6700: 300 cases, 0 faults, 81 farther, 07f18579707c21fb
6701 to 6800: 300 cases, 0 faults, 81 farther, 1d88987b321798db
6801 to 6900: 300 cases, 0 faults, 95 farther, 853d4ba9caaef6c3
6901 to 7000: 300 cases, 0 faults, 92 farther, 4873f837d3dd0dbc
7001 to 7100: 300 cases, 0 faults, 84 farther, ad5745c1a71a444f
7101 to 7200: 300 cases, 0 faults, 89 farther, 40a6d9d3143f95d8
7201 to 7300: 300 cases, 0 faults, 83 farther, 6f63a7d7420633ee
7301 to 7400: 300 cases, 0 faults, 88 farther, cf807882a077479f
7401 to 7500: 300 cases, 0 faults, 97 farther, a6aafd0f2e34a20b
7501 to 7600: 300 cases, 0 faults, 88 farther, c636dbae788cc392
7601 to 7700: 300 cases, 0 faults, 81 farther, 37145a2d704d6835
7701 to 7800: 300 cases, 0 faults, 95 farther, 12c35857c7aeab7d
7801 to 7900: 300 cases, 0 faults, 82 farther, 3cec5f400e5f2d17
7901 to 8000: 300 cases, 0 faults, 82 farther, 23d0e9f3e46cbdbb
8001 to 8100: 300 cases, 0 faults, 97 farther, 72c6f7367b03de4a
8101 to 8200: 300 cases, 0 faults, 108 farther, 9ebf38290bd3f59b
8201 to 8300: 300 cases, 0 faults, 94 farther, 4e930df7d2f816be
8301 to 8400: 300 cases, 0 faults, 99 farther, 042dd7a4cd2f549a
8401 to 8500: 300 cases, 0 faults, 93 farther, bdba7c04bbb679a0
8501 to 8600: 300 cases, 0 faults, 101 farther, efacdcc36a53d356
8601 to 8700: 300 cases, 0 faults, 89 farther, 54b56ff3800b0f71
8701 to 8800: 300 cases, 0 faults, 91 farther, 8e008e16ab1ec256
8801 to 8900: 300 cases, 0 faults, 83 farther, e252822df0dffdd5
8901 to 9000: 300 cases, 0 faults, 97 farther, 1a50532dbc71f15e
9001 to 9100: 300 cases, 0 faults, 91 farther, e0c1572966399932
9101 to 9200: 300 cases, 0 faults, 98 farther, 66ee233e74fafe15
9201 to 9300: 300 cases, 0 faults, 112 farther, 803158808d6eb9f5
9301 to 9400: 300 cases, 0 faults, 93 farther, 9ff99768fbe4776f
9401 to 9500: 300 cases, 0 faults, 85 farther, b98fa1cc5719df41
9501 to 9600: 300 cases, 0 faults, 96 farther, ae030b83f6b095da
9601 to 9700: 300 cases, 0 faults, 98 farther, 1d17cdaed064f0f2
9701 to 9800: 300 cases, 0 faults, 77 farther, 4ec76f340d5a8a72
9801 to 9900: 300 cases, 0 faults, 98 farther, b0b2e525693d2b90
9901 to 9999: 297 cases, 0 faults, 85 farther, 59112b3cef5af100
