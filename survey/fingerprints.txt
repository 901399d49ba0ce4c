gentle-0 a21c785010265543
gentle-1000 78eb7eb971d93a57
gentle-2000 46b8486e0856c577
gentle-3000 0bbf2916e12c4486
gentle-4000 3a5bc46c95fdbf9d
gentle-5000 c06ca908d926412c
gentle-6000 c1a37dbbfa14b15e
gentle-7000 a6bfc30d89c1954b
gentle-8000 9b34f2edb3a2a453
gentle-9000 ed73a61cc378a002
gentle-10000 1f60e78eb0680ed8
gentle-11000 36020bd202a8d86a
gentle-12000 36c162d29eea57e5
gentle-13000 1d1f546ea71c4fd1
gentle-14000 3f9c585f11e9b624
gentle-15000 0028688c14e9193f
gentle-16000 5c87e5a357a375dc
gentle-17000 a710b4b7288f728d
gentle-18000 a2db39c2f088a3b0
gentle-19000 54902b20c2c0ebb4
gentle-20000 176c447b836c0286
gentle-21000 e7c10ebd546dc364
gentle-22000 0b6aa220ed0bda79
gentle-23000 ca641aae11ba24da
gentle-24000 0f4ce8d71eb9a12b
gentle-25000 1b4cd979dfc0573e
gentle-26000 9035762dc1a4955c
gentle-27000 c7c4d661c00be520
gentle-28000 0cdd5d66a6ffad8e
gentle-29000 be86fec13f699092
gentle-30000 b1e3f676fe6ebc1b
gentle-31000 36395398705ed226
gentle-32000 7658b68c57a8cdab
gentle-33000 b9cc2a98164d281d
gentle-34000 79cf1a191a5c81ac
gentle-35000 300464b8f4d220ea
gentle-36000 919ed6f1e5a6173f
gentle-37000 a497bbd7ce0380d0
gentle-38000 e296f714936d6b29
gentle-39000 fef1e37d67318ea7
gentle-40000 069c9967f9887943
gentle-41000 0d4523d88e8b6ca2
gentle-42000 adddf1d4b785dc6d
gentle-43000 17fb4d89bcb37b2c
gentle-44000 338de06fb966ad7f
gentle-45000 c58494e38c7a1e25
gentle-46000 f46ab73abaa42434
gentle-47000 bb7a466dc5bf3fd5
gentle-48000 0278e886e5c19fb6
gentle-49000 6bff256d4eeb33a5
gentle-50000 1c3663d183066dec
gentle-51000 2dec383722b36a0f
gentle-52000 4daf3edaaefdef4c
gentle-53000 58c39c943e80030e
gentle-54000 c6ee03a7a328526a
gentle-55000 10543b0b0bbe014f
gentle-56000 6aaa0e127dc49e49
gentle-57000 7f7e80e6760f51be
gentle-58000 5432cfa03adc354f
gentle-59000 010633f1bad38f06
gentle-60000 15e11148c5f93e82
gentle-61000 b12385e42439b0ea
gentle-62000 ff0e9376d140ebf6
gentle-63000 255854c79348a877
gentle-64000 e4a4392a06def523
gentle-65000 10b6cb02d994c0bf
gentle-66000 2a562e7d8213fc45
gentle-67000 36bbe6127cd11f77
gentle-68000 9dbf3ee588c5ba50
gentle-69000 a0a87e995a861d5b
gentle-70000 8b505d5e89b8a2e0
gentle-71000 2e5e455c3be1ca9c
gentle-72000 213b2271c4e57114
gentle-73000 bb3952d380735d55
gentle-74000 47d71ad49776b9cb
gentle-75000 be8ed04eb57c408a
gentle-76000 f7f7f8435e027447
gentle-77000 2ac8899a1b1b1e8f
gentle-78000 04dc809138d14dbf
gentle-79000 6208d5d73cfabe40
gentle-80000 0e35aebc4cf36b70
gentle-81000 21a7990f8b104420
gentle-82000 baf34f926fa89d3e
gentle-83000 15db0ed0f7639d5e
gentle-84000 00151bbee53a7f7b
gentle-85000 9825152c4908c3e3
gentle-86000 02fdc8cbcff7d049
gentle-87000 c16720f37213ea3a
gentle-88000 f1f3acc5029c3cdf
gentle-89000 009c9b4fc9dc5b30
gentle-90000 4a6f1013825a0799
gentle-91000 24906b9ae975947b
gentle-92000 13405dc3333da2a3
gentle-93000 be0c22062bfa43b5
gentle-94000 376bd5e1b1c06028
gentle-95000 488f668f6bdce9a7
gentle-96000 323c19c436b36236
gentle-97000 9108c556cc7a7d08
gentle-98000 ec66a5d5b9a3992e
gentle-99000 8ec9400fbf796c0d
tricky-0 21621ed1fed36f93
tricky-1000 dd059104eb8eecc3
tricky-2000 6ec894c310eb3209
tricky-3000 16a0e0a75d5ff260
tricky-4000 c835aa1e6c1811f1
tricky-5000 6965b95ac14c66ec
tricky-6000 22caf728c55b547d
tricky-7000 ff94d726a531ac34
tricky-8000 f49b60ca5e946569
tricky-9000 befcc4eab9de4ab4
tricky-10000 522acb57ccf28fd4
tricky-11000 9ba7dc95c0e6a5de
tricky-12000 0d31215d885bab82
tricky-13000 801e7994dbd566ed
tricky-14000 5ad56acd2800ce40
tricky-15000 524fab5c8c663004
tricky-16000 34a71a08b808f504
tricky-17000 75ecdc72e2350fcc
tricky-18000 dd5318844f18d660
tricky-19000 fa67d418e20d0dd1
tricky-20000 9cc82f2578bca58b
tricky-21000 aa603f60be1dab6f
tricky-22000 9f63fa22b2ea59c8
tricky-23000 817983289d925d81
tricky-24000 ab9c695030062786
tricky-25000 3eb58feed8b35a8b
tricky-26000 6302819fbd7c127b
tricky-27000 d133454703351bf2
tricky-28000 12c33de736be401f
tricky-29000 815affa326fcf7da
tricky-30000 5332c72d5c18bf46
tricky-31000 b2844d1a424ac959
tricky-32000 5a27d990f6b5421a
tricky-33000 6602385b9d6473e8
tricky-34000 70bdf3c52b9852d2
tricky-35000 df1bbb89f13da568
tricky-36000 88d35b357d9d75a5
tricky-37000 0073287b404a79dc
tricky-38000 72b806fa097238de
tricky-39000 1a8ee3fdc4e0a350
tricky-40000 f1dd9bd9949e018e
tricky-41000 537b88fd8e61147d
tricky-42000 37ad9588d73c9e31
tricky-43000 bb5b1769af90fc63
tricky-44000 7fc11af91a74cc3b
tricky-45000 707da870ec91fdfa
tricky-46000 45445a5361a38067
tricky-47000 6ff7fa32e6781e68
tricky-48000 79503aa86274c058
tricky-49000 c4adedb7b7eb0a91
tricky-50000 2e0770ada5b16db0
tricky-51000 a78a27bf2d22844a
tricky-52000 2d1a6d0d1326d13b
tricky-53000 c98cb27bbbc2d128
tricky-54000 f074ce2a6c85c96b
tricky-55000 90f7d6ff489a757e
tricky-56000 4bac229960186934
tricky-57000 c8ce333a4e7b2d7b
tricky-58000 ab539cce86bf7b56
tricky-59000 845ea2c870955eb1
tricky-60000 ee56d76c13adc86a
tricky-61000 7c262f347d6b1154
tricky-62000 cf14f9429ee7891e
tricky-63000 8fac99e73e311116
tricky-64000 2426f1c986fcf41f
tricky-65000 cb96d7702b6f2adb
tricky-66000 b479b365dd5434fc
tricky-67000 d9e63eba2619c8bf
tricky-68000 dfd09729a7a243dd
tricky-69000 bdaa993570f0ab80
tricky-70000 a97f6dc36ea8f0c0
tricky-71000 48fef16a60793331
tricky-72000 9d60f8340894cdd1
tricky-73000 5ebc474f0216c200
tricky-74000 bb3909525512e596
tricky-75000 71a00e4296017317
tricky-76000 d9b080a6b645dafb
tricky-77000 dd80fc05128fea08
tricky-78000 280d146ceedc980b
tricky-79000 fa60afaa6593fcde
tricky-80000 c06219d6f482c454
tricky-81000 64b5382fce501311
tricky-82000 d1585233f1d702f5
tricky-83000 ae89eb644ebf9fd5
tricky-84000 db758bb154da5955
tricky-85000 329be60537a85e94
tricky-86000 d107ffae85a0f11f
tricky-87000 028fecc204c81c53
tricky-88000 a04ee6b87a00e6a0
tricky-89000 a3197d692b1d3e23
tricky-90000 76bf5943afeaf030
tricky-91000 ec77d57706bd83a1
tricky-92000 7ed9fa2c77f2dfd6
tricky-93000 425d64d9c5f6edee
tricky-94000 48d991f68e9bd7e2
tricky-95000 33aa48552e467aad
tricky-96000 309f64dba7c174e3
tricky-97000 d46ba3a230a2ddc1
tricky-98000 95b6b351c429775b
tricky-99000 0b389eee56d14b5d
fiendish-0 fe067c3a0ce9db29
fiendish-1000 93a2bac1121ac474
fiendish-2000 e29bcda1818d0ad2
fiendish-3000 0cec360fc1c41257
fiendish-4000 d5addefa30474b45
fiendish-5000 d09185e6bceee9b4
fiendish-6000 05e1174041235051
fiendish-7000 ddc29221c2bcea6a
fiendish-8000 1022ae6e9a407368
fiendish-9000 bf7a246c60472cea
fiendish-10000 f58f35722162d9e3
fiendish-11000 1dae767b40a3bdf1
fiendish-12000 3daec0fd9845b41e
fiendish-13000 568304c3f6cadafc
fiendish-14000 ad2544666205cae5
fiendish-15000 341c2bdd54207169
fiendish-16000 8d510f4bc328c93e
fiendish-17000 f6a7cc97197ed259
fiendish-18000 cd03f1cccdd36bc9
fiendish-19000 8df9ba9f15794a52
fiendish-20000 d3c26d8a0298856a
fiendish-21000 edf48b3d8546116a
fiendish-22000 fc09681e346ae9ba
fiendish-23000 7fa6d9d20ce67ff5
fiendish-24000 9deea63b3aaf1b18
fiendish-25000 333c31f75a1e2cf2
fiendish-26000 ef38aa88006f0c00
fiendish-27000 e995155115652bba
fiendish-28000 8942e04c55f5f9ca
fiendish-29000 c50d0f0ef9d3296f
fiendish-30000 8b2d93376dfe3cc6
fiendish-31000 567625b738514a10
fiendish-32000 963b9e7b2f4bc1a7
fiendish-33000 83752b01c9677293
fiendish-34000 4582cc4e028e3f34
fiendish-35000 bbf148e9a9221112
fiendish-36000 e22f0a78a9d6be3e
fiendish-37000 111e40f5f688141f
fiendish-38000 80ad622d234678e7
fiendish-39000 72daf8991e18ce6a
fiendish-40000 1326f871ad9f189d
fiendish-41000 fe4961f01d3400ec
fiendish-42000 5a855bf6aa1c3b1b
fiendish-43000 607d05d2a3049d39
fiendish-44000 8650e0bfe5609306
fiendish-45000 be3ab15059defdf8
fiendish-46000 b426da934224beca
fiendish-47000 f6643a60adc98d4f
fiendish-48000 62f243dc130dc0b5
fiendish-49000 fc865a2eae9362a1
fiendish-50000 82d02f345dd5862d
fiendish-51000 8ac5ab3d74393aca
fiendish-52000 db0ed991c2601747
fiendish-53000 b8f53883087147d5
fiendish-54000 1e9a02c1ce5ca987
fiendish-55000 c2376b2215d51024
fiendish-56000 8b671910fc2fdb05
fiendish-57000 ecade10fa4e9556f
fiendish-58000 830b2901b9113df6
fiendish-59000 cbbbf273a042e02a
fiendish-60000 3a48ec9f8d0adc54
fiendish-61000 2a2e666207608218
fiendish-62000 af938c01dae0cf31
fiendish-63000 509975b86b950068
fiendish-64000 d2ddcda5a7fa1aff
fiendish-65000 ceabb2bae64a355a
fiendish-66000 51a2de14c1e3a71e
fiendish-67000 a4c7a23bc8dff608
fiendish-68000 d3213e19a83f0c02
fiendish-69000 f52f40ed3013da23
fiendish-70000 ab53fc7b7bdde538
fiendish-71000 9136d6721c74fa77
fiendish-72000 ec5697ee9a3458af
fiendish-73000 7da5616a0c1962d6
fiendish-74000 c41f9fb1b967daa2
fiendish-75000 6404fde141b69632
fiendish-76000 d6fc440bda7d96a0
fiendish-77000 a66010af1d73fcc3
fiendish-78000 ad9ead11c49f4922
fiendish-79000 15cd3a076ecb88f0
fiendish-80000 aa1e97ce3e49925d
fiendish-81000 7e180f63dc3b0165
fiendish-82000 32786f5acba5a681
fiendish-83000 680a9eba1116db28
fiendish-84000 6a1def904b1d96f9
fiendish-85000 c8a4738b14e594ed
fiendish-86000 e386d46c72359539
fiendish-87000 a4a311efaa6ebe95
fiendish-88000 6fd40e5bb3d993b1
fiendish-89000 42631ba0580104d9
fiendish-90000 408961e5a2fbf3ce
fiendish-91000 b4d08718501bd9d3
fiendish-92000 293158e43459a8b1
fiendish-93000 538866ec2bdf875e
fiendish-94000 04a476df0ea687a2
fiendish-95000 db16b52d7758e14d
fiendish-96000 e61533947dc7fcd1
fiendish-97000 0e8cbed71ad27572
fiendish-98000 c8a7c02cf25508aa
fiendish-99000 de79dc6a820ba575
watched-0 ac065e76027aa467
watched-1000 daed43dec6a7c2e5
watched-2000 4a29273d30564507
watched-3000 93d3816293768e0b
watched-4000 00fc82bd833c0d09
watched-5000 5405f2f7bf0ae1e1
watched-6000 11d938ece4ab7747
watched-7000 1869db0af35391d0
watched-8000 f2488bd2a5382612
watched-9000 253fa65f79990566
watched-10000 79a784952ba45a22
watched-11000 6fc21119b5ee2b9c
watched-12000 9d3cdd1cdcdc57b0
watched-13000 7b59792c1b29c9a8
watched-14000 5aff39cf9e688826
watched-15000 189cf55bf27b9f61
watched-16000 29af3fd02877f435
watched-17000 9f78ba0577be023e
watched-18000 cdb12c71292d5e3f
watched-19000 54c32d25fba9022c
watched-20000 a8420c15e8ff08c6
watched-21000 5f3a9b96eb30f88d
watched-22000 ac9ae427dcd2f3e6
watched-23000 77a313526d339dd1
watched-24000 1a330cb161c9fac7
watched-25000 3048ff6f4519b7d9
watched-26000 00a97c8fb3729e9c
watched-27000 8afb31367e290a97
watched-28000 75a3d6a78b1a4d75
watched-29000 fea328293d50abb8
watched-30000 1f7b5d6867335298
watched-31000 862136a87d51b5fa
watched-32000 f18653e39ba86e64
watched-33000 93996c472a8d1957
watched-34000 b6b8bb8836d7ebd6
watched-35000 726e013a6447188f
watched-36000 3fb2f7e53640bb01
watched-37000 60c42c2ae514e0c4
watched-38000 01ef64a2770267a9
watched-39000 598bda2a020a9a73
watched-40000 b1192bc29b429939
watched-41000 7ba324608a241189
watched-42000 c50206fed4221744
watched-43000 8a12c145cc7bdc8c
watched-44000 8b3704139ca5adee
watched-45000 7d12b54caee2f276
watched-46000 72c056a73741b43a
watched-47000 800265ec5724261b
watched-48000 d561563c4cbec798
watched-49000 ffd9bb9df3949930
watched-50000 f451d130eee9aaed
watched-51000 a033dbad039063f0
watched-52000 8824eb89cf6b121b
watched-53000 84d0e62ee7b15cbf
watched-54000 9dd9d790f33a6599
watched-55000 124182636f85b323
watched-56000 c4a6fa4a24746694
watched-57000 9756e4b994813550
watched-58000 b28762c3bafc5bca
watched-59000 21e804e83866cd2e
watched-60000 858ef674ba75cc21
watched-61000 aa1698da0ddcbfbf
watched-62000 c6c8d13093683498
watched-63000 662709427393d406
watched-64000 a769eaa762cf2e50
watched-65000 a617708e36b6b566
watched-66000 76cf22748e47517b
watched-67000 80515f156cc06546
watched-68000 834a799562813c63
watched-69000 75467f553bed503f
watched-70000 becd3c598b51cb2d
watched-71000 be88e4960717fa8d
watched-72000 13ac84d3912e7752
watched-73000 b7caff9e83ea6ca8
watched-74000 b20c86d4f072dd21
watched-75000 a6a1e1376f5daa41
watched-76000 97b952f373676a9d
watched-77000 54e405fae096af91
watched-78000 c43bbb573f287e6f
watched-79000 b42bb41d627eff70
watched-80000 2603dc79362f3a34
watched-81000 c23f86e1b13af9b6
watched-82000 954fcc9b34d621ad
watched-83000 35289c8c35a4bad4
watched-84000 4cda0dcdf067b960
watched-85000 d3a73346d77574ed
watched-86000 21406ac17d2870d9
watched-87000 373ca9b9fc8e62b9
watched-88000 e095a9c9501485a3
watched-89000 f01fd95127293762
watched-90000 74ffb76e45be8478
watched-91000 2b37becea2626a61
watched-92000 40f181d75ed456fc
watched-93000 986f44aa0bad63be
watched-94000 4f8e81b9cd0c7bf1
watched-95000 c7d53506ad69cb98
watched-96000 5d8589ad0df001a4
watched-97000 5e81ead3ff47ca1e
watched-98000 d717a0f9bdc94a38
watched-99000 00d606bf10b7aa71
