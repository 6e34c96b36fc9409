0 0 31312eb2a5691e32bf1040
0 3 21a12749d656f11a089d25
1 0 34204348ff600f8f49ec5e
1 1 2e34205a956edfd2ffa8e2
2 0 2c20332c32f67ea37d8219
2 1 432c208d7560a99cc68c3b
2 2 20432c705efffc9d255b8c
3 0 352e31402de0a58d33a31c
3 1 33352e77cc0e6a4e9d4fa1
3 2 2033358dac07601cdd395d
3 3 2c203356c87f13544373dd
4 0 1c1f6f3b754ce6f5974718
4 1 31205030d489abb55fccf9
4 2 2e31209c447a32d5f1cdb3
4 3 352e313ad769c87a0d52d8
5 0 205053a12b1b6c1c8025cd
5 1 6f0d7e710161e86d9f5fcf
5 2 5053551d312a38dc4b338c
5 3 2050535042bb0f9a8bd026
6 0 550a31f5ad5e6b5ff718fb
6 1 53550a44fafc604f9c2895
6 2 7e126c49258c5d92fac277
6 3 550a31aa65bbf1ec1eba03
7 0 312e346cd8eaeef6fddd0e
7 1 31312e0c8e1c66d2d28a38
7 2 0a3131422550ecea74c285
7 3 6c5460ef53899dfc2877f4
8 0 20432c504a9efe363ac05b
8 1 342043f6d415776f247626
8 2 2e34207c2c6c404e05f600
8 3 312e341622638301c32cca
9 0 64377a12f4c0c7ff6e1169
9 1 2c203376dc1e11ff5ce80a
9 2 432c20abcc6236003cd2d9
9 3 20432cce758a847d48c1f4
10 0 203335d4c9816798d15e90
10 1 7a6454fe55a1c3cfa36fc6
10 2 33352eb5b091e26e2be128
10 3 20333533877218fcb0a325
11 0 2e31206b80b9cc641ffd6d
11 1 352e3163b2efcffe013515
11 2 541c1fc207494fca2ff2e4
11 3 2e3120c6aa925d89d0a7a0
12 0 505355181727cd3383fb67
12 1 205053a78678f12b65e0f8
12 2 3120508bd9f126bafa9e6a
12 3 1f6f0d83c13406b7e97e66
13 0 0a3131623131ee416b5952
13 1 550a31af43b60403d672e8
13 2 53550adac5e81a04ee293a
13 3 5053553eae2552af79a585
14 0 5460717e782eb80a639395
14 1 312e3436360281aadcb71d
14 2 31312ecef283eef26424b1
14 3 0a0000af746cacddcba0b1
15 0 cb5ba71b1fb29eb0235baf
15 1 715a67aa9f98f84660e008
15 2 34204334a88aff4f92d8af
15 3 000000c1ed895d737b6399
16 0 97c16d47110d2f547b73d1
16 1 a7f19ca8d8eb4f3251ff62
16 2 67643788c367fafb301d89
16 3 000000163d2ba1698ac890
17 0 5c9acae719bf81601dba23
17 1 6d40b476dfacb253a700a7
17 2 9c362423560cb2c315c6e6
17 3 5a5355294627a62eda9ab7
18 1 cab12829d9fcbe5bf80fd5
18 2 b43401366d929739fa2fc5
18 3 9a0f5310dd0cd035a0fbd3
19 2 28022536bee9f2023dbfe4
19 3 bbae74364796856931527c
