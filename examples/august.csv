name,reading,support,friends,apart
Ava,low,IEP,Ben,Eve
Ben,high,,Ava; Cal,
Cal,low,,Dee,
Dee,high,,Cal,
Eve,low,IEP,Fay,
Fay,high,,Eve,
Hal,high,,Ava,Ava
Ivy,low,,Hal,
