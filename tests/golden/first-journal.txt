541e830c8afce11a-0-owed-6 550a31f5ad5e6b5ff718fb
541e830c8afce11a-tally-1 acb6d9b581443382e718e4f11718b1
541e830c8afce11a-0-owed-5 205053a12b1b6c1c8025cd
541e830c8afce11a-tally-0 9357475581443382e718e4f1181818bd
541e830c8afce11a-0-owed-8 20432c504a9efe363ac05b
541e830c8afce11a-1-owed-5 53550a44fafc604f9c2895
541e830c8afce11a-1-owed-4 6f0d7e710161e86d9f5fcf
541e830c8afce11a-2-plan a48f3f1d820d728cd74203044a0001020506090a0b0e11
541e830c8afce11a-2-fetched-0 20432c705efffc9d255b8c
541e830c8afce11a-2-fetched-1 2033358dac07601cdd395d
541e830c8afce11a-2-fetched-2 2e31209c447a32d5f1cdb3
541e830c8afce11a-2-fetched-5 0a3131422550ecea74c285
541e830c8afce11a-2-fetched-6 2e34207c2c6c404e05f600
