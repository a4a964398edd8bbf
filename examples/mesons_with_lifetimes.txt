# Some meson decays, with masses in GeV. It's a sample, and lists only a few channels of each.

particle B0      5.27972
particle psi(2S) 3.686097
particle J/psi   3.0969
particle D*-     2.01026
particle D-      1.86966
particle D0bar   1.86484
particle D0      1.86484
particle K0S     0.497611
particle pi0     0.1349768

# These have no decay lines, so they count as stable.
particle K+      0.493677
particle pi+     0.13957039
particle pi-     0.13957039
particle mu+     0.1056583755
particle mu-     0.1056583755
particle e+      0.00051099895
particle e-      0.00051099895
particle nu_mu   0
particle gamma   0

# Fractions are relative, and needn't add up to 1.
decay B0      0.049   D*- mu+ nu_mu
decay B0      0.0176  D*- pi+ pi+ pi- pi0
decay B0      4.5e-4  J/psi K0S
decay B0      2.9e-4  psi(2S) K0S

decay psi(2S) 0.347   J/psi pi+ pi-
decay psi(2S) 0.182   J/psi pi0 pi0
decay psi(2S) 0.5     D0 D0bar       # Too heavy, so it's never chosen.

decay J/psi   0.0597  e+ e-
decay J/psi   0.0596  mu+ mu-

decay D*-     0.677   D0bar pi-
decay D*-     0.307   D- pi0
decay D*-     0.016   D- gamma

decay D-      0.0938  K+ pi- pi-
decay D0bar   0.0395  K+ pi-
decay D0bar   0.144   K+ pi- pi0

decay K0S     0.692   pi+ pi-
decay K0S     0.307   pi0 pi0

decay pi0     0.98823 gamma gamma
decay pi0     0.01174 e+ e- gamma

# Each is c times the mean proper lifetime, in mm. The other particles decay where they're made.
lifetime B0    0.455
lifetime D-    0.310
lifetime D0bar 0.123
lifetime K0S   26.84
