# particle NAME MASS
particle K0S   0.497611
particle pi+   0.13957039
particle pi-   0.13957039
particle pi0   0.1349768
particle gamma 0

# decay PARENT FRACTION DAUGHTER DAUGHTER...
decay K0S 0.692 pi+ pi-
decay K0S 0.307 pi0 pi0
decay pi0 1     gamma gamma
