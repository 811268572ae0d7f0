Sets
Set  Compound  When        What               Laps           Wear
S1   soft      FP1         quali sim          0 -> 3 of 20   0% -> 12%
               race        one-stop, stint 1  3 -> 18 of 20  12% -> 72%
               race        two-stop, stint 1  3 -> 15 of 20  12% -> 60%
S2   soft      Qualifying  Q1                 0 -> 3 of 20   0% -> 12%
               race        two-stop, stint 3  3 -> 15 of 20  12% -> 60%
H1   hard      race        one-stop, stint 2  0 -> 38 of 40  0% -> 57%
               race        two-stop, stint 2  0 -> 29 of 40  0% -> 43.5%
H2   hard      FP1         baseline           4 -> 16 of 40  6% -> 24%
               after FP1   handed back        16 of 40       24%

Hand-backs
After  Sets
FP1    H2

Race plans
Plan      Status     Stints
one-stop  protected  S1 (12% worn), H1 (new)
two-stop  protected  S1 (12% worn), H1 (new), S2 (12% worn)

Dropped runs
Session  Run       Rank  Why
FP1      long run  4     it would leave race plan "two-stop" without suitable tires
