TAF XMPL 040500Z 0406/0418 06008KT 6000 OVC003
  BECMG 0409/0411 9999 BKN015
  TEMPO 0411/0413 BKN004

XMPL 040550Z 06007KT 5000 BR OVC003
XMPL 040650Z 06008KT 5000 BR OVC002
XMPL 040750Z 07008KT 6000 OVC003
XMPL 040850Z 07009KT 7000 OVC004
XMPL 040950Z 07010KT 9000 BKN007
XMPL 041050Z 08011KT 9999 BKN012
XMPL 041150Z 08010KT 8000 -DZ BKN004
XMPL 041220Z 08011KT 9999 BKN011
XMPL 041250Z 08012KT 9999 BKN016
XMPL 041550Z 07008KT 9999 SCT020
XMPL 041650Z 06006KT 9000 FEW018
XMPL 041750Z 06004KT 8000 FEW015
