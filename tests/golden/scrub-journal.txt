541e830c8afce11a-pass-1 4fb26457886208f82fd247244bee72e881f3b4b7d4010003865d5dee72bc73e881f3b4d8d900813df64400000000813df64400000000813df64400000000813df64403000000813df6ea04f8ff030000000000000000000000000060006000
541e830c8afce11a-0-faulty-0
541e830c8afce11a-0-faulty-1
541e830c8afce11a-tally-1 85801abd81443382e718e4f10101
541e830c8afce11a-0-sound-2 2c20332c32f67ea37d8219
541e830c8afce11a-pass-0 d900b76e886208f82fd247244bee72e881f3b4b7d4010002865d5dee72bc73e881f3b4d8d900813df64400000000813df64400000000813df64400000000813df64403000000813df6ea04f8ff030000000000000000000000000060006000
