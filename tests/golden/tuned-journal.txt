541e830c8afce11a-0-owed-6 550a31f5ad5e6b5ff718fb
541e830c8afce11a-0-owed-5 205053a12b1b6c1c8025cd
541e830c8afce11a-tally-0 5790e22681443382e718e4f10c1870
541e830c8afce11a-0-owed-8 20432c504a9efe363ac05b
541e830c8afce11a-tally-1 c446bc2c81443382e718e4f10b185f
541e830c8afce11a-sheet-1 6fb9977c820d728cd7420405a80245dde4f1000201030204030506e00709080a090b01000000000000000c000000000000007000000000000000
541e830c8afce11a-held-0 20432c705efffc9d255b8c
541e830c8afce11a-held-1 2033358dac07601cdd395d
541e830c8afce11a-held-2 2e31209c447a32d5f1cdb3
541e830c8afce11a-held-3 0a3131422550ecea74c285
541e830c8afce11a-held-4 2e34207c2c6c404e05f600
541e830c8afce11a-held-5 342043f6d415776f247626
541e830c8afce11a-held-6 2c203376dc1e11ff5ce80a
541e830c8afce11a-held-7 7a6454fe55a1c3cfa36fc6
541e830c8afce11a-1-owed-4 6f0d7e710161e86d9f5fcf
541e830c8afce11a-1-owed-5 53550a44fafc604f9c2895
541e830c8afce11a-sheet-0 013e1e0a820d728cd7420304aa0245dde4f100030104020505e00609090c0a0d0b0e0e111114020000000000000013000000000000009c00000000000000
