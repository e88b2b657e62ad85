TAF XMPL 070200Z 0703/0715 14005KT 4000 BR BKN012
  BECMG 0704/0705 0600 FG BKN002
  BECMG 0707/0708 7000 NSW BKN020
  BECMG 0709/0711 22015KT
  TEMPO 0711/0714 24020G34KT
  TEMPO 0713/0715 1200 +SHRA

XMPL 070250Z 15004KT 6000 BKN014
XMPL 070320Z 14004KT 5000 BR BKN011
XMPL 070350Z 13003KT 4200 BR BKN008
XMPL 070420Z 13004G68KT 3500 BR BKN006
XMPL 070450Z 12002KT 2500 BR BKN003
XMPL 070520Z VRB02KT 1800 BR OVC002
XMPL 070550Z VRB01KT 0700 FG OVC001
XMPL 070620Z 00000KT 0300 FG OVC001
XMPL 070650Z VRB01KT 0200 FG OVC001
XMPL 070720Z VRB02KT 0250 FG OVC002
XMPL 070750Z 16003KT 0500 FG BKN003
XMPL 070820Z 18005KT 0900 FG BKN006
XMPL 070850Z 19007KT 1300 BR BKN010
XMPL 070920Z 20009KT 3500 BR BKN016
XMPL 070950Z 21012KT 7000 BKN022
XMPL 071020Z 22014KT 9000 BKN025
XMPL 071050Z 22018KT 0050 BKN025
XMPL 071120Z 23018G28KT 9999 BKN022
XMPL 071150Z 24022G33KT 9999 BKN018
XMPL 071220Z 24024G37KT 8000 -SHRA BKN014
XMPL 071250Z 25020G31KT 6000 SHRA BKN008
XMPL 071320Z 26019KT 3500 SHRA BKN004
XMPL 071350Z 26017KT 3000 SHRA BKN003
XMPL 071420Z 27015KT 7000 -SHRA BKN009
XMPL 071450Z 27013KT 9999 BKN018
