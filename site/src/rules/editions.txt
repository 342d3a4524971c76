1 to 100: 1500 cases, 04b5100f114c36fb
101 to 200: 1500 cases, 440fe3671e04d7cb
201 to 300: 1500 cases, 7aed175b18cc0a1b
301 to 400: 1500 cases, 4b07e4a407ca7e68
401 to 500: 1500 cases, 9e5b5cfd3e543d66
501 to 600: 1500 cases, 00ea8c5cdbfa01bd
601 to 700: 1500 cases, cb144be7de49a164
701 to 800: 1500 cases, c583e20ad9d8c8fe
801 to 900: 1500 cases, df4c6b2d5911760c
901 to 1000: 1500 cases, 098d0abe3255588b
1001 to 1100: 1500 cases, 57ac7e9d287301f6
1101 to 1200: 1500 cases, b3d59e6fecff8dfe
1201 to 1300: 1500 cases, 08ef9b2dabb25cd2
1301 to 1400: 1500 cases, 4ac3e1b184e8a6c6
1401 to 1500: 1500 cases, ba775c3b4ac90f1d
1501 to 1600: 1500 cases, 5c92ce2c2401b536
1601 to 1700: 1500 cases, 45ff1207d5ced12e
1701 to 1800: 1500 cases, 4b46c5945ac5fcd1
1801 to 1900: 1500 cases, 67a2fa32e69e1931
1901 to 2000: 1500 cases, d5815d85ddce9c86
2001 to 2100: 1500 cases, 460f3490c023c566
2101 to 2200: 1500 cases, 4a47c85f9ff4d8d1
2201 to 2300: 1500 cases, 29e751490e2b8e58
2301 to 2400: 1500 cases, d18a059a121847a7
2401 to 2500: 1500 cases, 21688c921ce048d0
2501 to 2600: 1500 cases, dff493d5ee6bf97a
2601 to 2700: 1500 cases, 86d8f16f05dbef1d
2701 to 2800: 1500 cases, e35fbf046ae8948f
2801 to 2900: 1500 cases, bde4200ee25d40bd
2901 to 3000: 1500 cases, f961c31708e15501
3001 to 3100: 1500 cases, 11e136fdb299be40
3101 to 3200: 1500 cases, da4a06becee225e1
3201 to 3300: 1500 cases, ff609e7a22ec37be
3301 to 3400: 1500 cases, c5a9c7b1896b0476
3401 to 3500: 1500 cases, 318039941321951f
3501 to 3600: 1500 cases, 1d5c696bbd5350ae
3601 to 3700: 1500 cases, 59bfcf6587ddbff2
3701 to 3800: 1500 cases, 8cd365f693ce871c
3801 to 3900: 1500 cases, da61b7884f09618a
3901 to 4000: 1500 cases, aec39afa3a4333bf
4001 to 4100: 1500 cases, 8bf82efaa0b2f954
4101 to 4200: 1500 cases, f9f66b15d6587626
4201 to 4300: 1500 cases, 7a225e7923077b39
4301 to 4400: 1500 cases, 3b2c1574316f3e92
4401 to 4500: 1500 cases, a9d8b4d50d5be37b
4501 to 4600: 1500 cases, 1a713b09c14f3490
4601 to 4700: 1500 cases, 6a5a2b1a0ce86d8d
4701 to 4800: 1500 cases, 967bdaf77527d629
4801 to 4900: 1500 cases, 55193f8cd77650d2
4901 to 5000: 1500 cases, e2961018d87b9260
5001 to 5100: 1500 cases, 8325c59aeb911a86
5101 to 5200: 1500 cases, 5c69b44f6a5df8fa
5201 to 5300: 1500 cases, 978e1699c30e4862
5301 to 5400: 1500 cases, 61e7b9b07a670c95
5401 to 5500: 1500 cases, 0339f56c69a0fc55
5501 to 5600: 1500 cases, e62673d2552d7662
5601 to 5700: 1500 cases, 7ba178b0b1f57f63
5701 to 5800: 1500 cases, ff2a8fb0af2838cc
5801 to 5900: 1500 cases, 86f25c6ada66a70a
5901 to 6000: 1500 cases, ae31e355e57c5a6d
6001 to 6100: 1500 cases, d5193bdaa53d5232
6101 to 6200: 1500 cases, e6639a3576032731
6201 to 6300: 1500 cases, c23df67ee20ecf5a
6301 to 6400: 1500 cases, b4f56a6db19a220a
6401 to 6500: 1500 cases, 235794cc93e02bef
6501 to 6600: 1500 cases, f0b37e214e646c6a
6601 to 6700: 1500 cases, ba8808ac990dfe12
6701 to 6800: 1500 cases, a1bd0c7b7d8061d1
6801 to 6900: 1500 cases, 5895be99d88a3316
6901 to 7000: 1500 cases, 53bacb3934d488e7
7001 to 7100: 1500 cases, 166fcb54034318f7
7101 to 7200: 1500 cases, 16487ec05981789f
7201 to 7300: 1500 cases, ea287a323dc82a75
7301 to 7400: 1500 cases, 53f05963e5dab2fb
7401 to 7500: 1500 cases, 61ba433d07d73d28
7501 to 7600: 1500 cases, 2feade979c5fc19d
7601 to 7700: 1500 cases, 3d5a8b69865917c4
7701 to 7800: 1500 cases, 94684499a30ff2e3
7801 to 7900: 1500 cases, ffd2e7b89ab9052c
7901 to 8000: 1500 cases, 74816e56f719cb5c
8001 to 8100: 1500 cases, 64a492147a431388
8101 to 8200: 1500 cases, f9671806b9e07cfd
8201 to 8300: 1500 cases, c93046984cf8fcaf
8301 to 8400: 1500 cases, 881bba203ca29080
8401 to 8500: 1500 cases, a9fe374fdba2e30d
8501 to 8600: 1500 cases, 8d1ff1cee8afc7d2
8601 to 8700: 1500 cases, f222648e9be9dc46
8701 to 8800: 1500 cases, 71bc0cd9f17a484a
8801 to 8900: 1500 cases, 2da881eb2a5c1cdd
8901 to 9000: 1500 cases, f81192e62fa975e8
9001 to 9100: 1500 cases, 313d6635a1456792
9101 to 9200: 1500 cases, 288fa22559d5c010
9201 to 9300: 1500 cases, 009d0660f1c2e804
9301 to 9400: 1500 cases, 6e9edbc4888c50d9
9401 to 9500: 1500 cases, e17994387c26ed0f
9501 to 9600: 1500 cases, 669a70cd7a466b8a
9601 to 9700: 1500 cases, dba7c123a67e2ae5
9701 to 9800: 1500 cases, c474cc933cb22bcb
9801 to 9900: 1500 cases, 23d90c22c6f0849d
9901 to 9999: 1485 cases, e852a821242530bd
