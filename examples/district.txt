# An invented district. The families, the marks and the outlines are all made up.
title: Summer marking at Gironvárri

# Cuts that every family knows.
tip cut: gieška
  outline: -19,0 0,27 19,0
tip cut: skivdnji
  outline: -22,0 -22,4 26,30 26,0
tip cut: hoaŋka
  outline: 0,0 0,24 -24,24 -24,0
tip cut: sárggaldat
  outline: -3,0 0,38 3,0
edge cut: vanja
  outline: -15,0 -12,6 -7,10 0,12 7,10 12,6 15,0
edge cut: biehkki
  outline: -5,0 0,11 5,0
edge cut: luddestat
  outline: 1,0 -8,16 6,0
hole: ráigi
  outline: -4,0 -2.8,2.8 0,4 2.8,2.8 4,0 2.8,-2.8 0,-4 -2.8,-2.8

family: Giron

mark: Máret
  left tip: gieška
  left back 3: biehkki
  right tip: sárggaldat
  right front 3: vanja
  note: Máret had this mark from her grandmother.

mark: Ánte
  like: Máret
  add left back 4: biehkki

mark: Risten
  like: Máret
  change right tip: hoaŋka

mark: Ánte Niillas
  like: Ánte
  remove left back 3: biehkki
  add right back 4: luddestat

family: Njukča

# This family has its own word for one cut, and a cut of its own.
cut: bihttá
  same as: biehkki
edge cut: njealječiegat bihttá
  outline: -5,0 -5,10 5,10 5,0

mark: Elle
  left tip: skivdnji
  left back 2: bihttá
  left back 3: bihttá
  right middle 3: ráigi

mark: Iŋgá
  mirror of: Elle

mark: Juhán
  like: Elle
  add right front 2: njealječiegat bihttá

mark: Sárá
  like: Máret
  remove right tip: sárggaldat
  note: Máret's goddaughter.

family: Čuonjá

mark: Áslat
  left front 3: vanja
  left back 4: luddestat
  right tip: gieška

mark: Biret
  like: Áslat
  add right middle 4: ráigi

mark: Mihkkal
  left tip: hoaŋka
  right front 2: biehkki
  right back 3: vanja
