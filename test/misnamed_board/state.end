
1921826323 26212 42 2 6533
