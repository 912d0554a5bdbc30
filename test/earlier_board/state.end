
1632410942 26769 47 2 6036
