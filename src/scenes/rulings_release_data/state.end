
3882088045 8146 28 2 3797
