kind,customer,contract,start,end,period,price,seats,discount,replaces,note
subscription,Acme,A1,2026-01-15,,annual,1200,10,,,
fee,Acme,,2026-01-15,,,5000,,,,Onboarding
change,,A1,2026-03-01,,,,12,,,
subscription,Birch,B1,2026-01-01,2026-03-20,monthly,400,,,,
subscription,Birch,B2,2026-04-10,,quarterly,1200,,,B1,Renewed three weeks late
subscription,Cedar,C1,2026-02-01,,monthly,50,5,10%,,
pause,,C1,2026-04-01,2026-04-30,,,,,,
subscription,Dune,D1,2026-02-10,,monthly,99,,,,
discount,,D1,2026-02-10,2026-03-09,,,,20.00,,First bill only
cancel,,D1,2026-03-25,,,,,,,Paid through 9 April
subscription,Dune,D2,2026-06-01,,monthly,149,,,,
