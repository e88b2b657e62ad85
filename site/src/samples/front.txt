TAF XMPL 051700Z 0518/0606 19014KT 9999 BKN030
  BECMG 0522/0524 20022G36KT 5000 RA BKN009
  TEMPO 0600/0603 1200 +RA BKN004
  FM060400 29015KT 9999 SCT025

XMPL 051750Z 18012KT 9999 BKN035
XMPL 051850Z 18015KT 9999 BKN028
XMPL 051950Z 19019KT 9000 -RA BKN020
XMPL 052050Z 19018G29KT 7000 -RA BKN014
XMPL 052150Z 20022G35KT 5000 RA BKN010
XMPL 052250Z 20025G41KT 4000 RA BKN008
XMPL 052350Z 20026G44KT 3000 RA BKN006
XMPL 060020Z 21027G46KT 1100 +RA BKN004
XMPL 060050Z 21024G40KT 3000 RA BKN006
XMPL 060150Z 23022G36KT 1300 +RA BKN004
XMPL 060215Z 28018G27KT 6000 -RA BKN012
XMPL 060250Z 29017KT 9999 BKN022
XMPL 060350Z 29014KT 9999 SCT028
XMPL 060450Z 30012KT 9999 FEW030
XMPL 060550Z 30010KT CAVOK
