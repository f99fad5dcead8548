# Where the first release of this package put each part of some shapes. Users' stored words depend
# on these, so add lines, but never change or remove one. tests/pinned_layouts.tests reads them.
#
# Each line is a layout's bits, a colon and its shape, with the parts in the order they're declared.
#   0..9             a range
#   -                nothing
#   ( 0:a 4:b )      a record, with each field's lowest bit
#   [ 0:a 10:b ]     a choice, with each case's first code
3:[ 0:- 1:0..4 ]
3:[ 0:- 1:0..5 ]
3:[ 0:- 1:0..6 ]
3:[ 0:- 1:1..5 ]
4:[ 0:( 0:0..1 1:0..3 ) 8:- ]
4:[ 0:( 0:0..1 1:1..4 ) 8:- ]
4:[ 0:( 0:0..1 1:3..6 ) 8:- ]
4:[ 0:( 0:0..3 2:0..1 ) 8:- ]
4:[ 3:- 12:0..3 0:( 0:0..2 2:3..5 ) ]
4:[ 0:( 0:0..2 2:0..2 ) 12:-1..1 15:7..7 3:- ]
4:[ 0:( 0:0..2 2:0..2 ) 3:- 12:0..1 14:0..1 7:- ]
4:[ 12:0..1 3:- 0:( 0:0..2 2:-3..-1 ) 7:- 14:0..1 ]
4:[ 0:( 0:[ 0:( 0:7..7 0:- 0:0..2 ) 3:- ] 0:7..7 2:0..2 ) 12:( 0:- 0:0..2 ) ]
5:[ 0:( 0:0..5 3:0..2 ) 6:0..1 24:0..7 ]
5:[ 0:0..19 23:- 20:( 0:1..3 0:- 2:0..2 ) ]
5:[ 0:( 0:0..6 3:0..2 ) 31:- 7:- 15:- 24:0..6 ]
5:[ 31:7..7 22:- 0:0..18 19:( 0:0..2 2:0..2 ) 26:- ]
5:[ 14:- 0:( 0:0..1 1:[ 0:( 0:0..2 2:0..2 ) 15:- 3:- 12:0..2 ] ) ]
5:[ 0:( 0:0..1 1:[ 0:( 0:0..2 2:0..2 ) 12:0..1 14:7..7 15:- ] ) 6:0..1 ]
5:[ 0:( 0:2..3 1:[ 0:( 0:0..2 2:0..2 ) 12:- 13:- 14:- 15:- ] ) 6:- 7:- 14:- ]
5:[ 28:( 0:0..1 0:- 1:0..1 ) 3:- 0:[ 0:[ 0:( 0:0..2 2:0..4 ) 20:( 0:-1..0 0:- 1:0..1 ) 24:- ] 25:- 26:7..7 27:- ] ]
6:[ 0:( 0:( 0:0..1 1:0..2 ) 3:0..1 4:0..2 ) 6:- 7:- 48:0..15 ]
6:[ 0:( 0:0..7 3:[ 0:( 1:3..5 0:0..1 ) 6:- ] ) 56:- 57:( 0:- 0:0..2 ) ]
6:[ 0:( 0:0..2 2:0..2 4:( 0:- 0:- 0:-1..1 ) ) 3:- 48:( 0:0..3 2:0..3 ) ]
6:[ 0:( 0:0..1 1:( 0:0..1 1:( 0:0..1 1:0..1 2:0..1 ) ) ) 32:0..1 34:7..7 ]
6:[ 0:( 0:0..1 1:1..2 2:( 0:-1..2 2:0..1 ) ) 32:[ 0:0..2 3:-2..-1 ] 37:- 38:0..15 54:- ]
6:[ 0:( 0:[ 0:( 0:0..2 2:0..2 ) 12:0..1 3:- 14:0..1 7:- ] 0:- 4:( 0:0..1 1:0..1 ) ) 11:- 27:- ]
6:[ 48:( 0:0..1 1:0..4 ) 3:- 7:7..7 58:( 1:0..2 0:- 0:0..1 ) 0:( 0:0..2 2:( 0:0..1 1:0..5 ) ) ]
6:[ 0:( 0:0..7 3:[ 0:- 1:( 0:0..1 1:0..1 ) ] ) 40:0..4 45:( 0:0..1 0:- 1:-2..-1 ) 49:3..4 51:- ]
6:[ 29:0..1 7:- 0:[ 5:0..1 13:0..1 40:( 0:0..2 3:-1..1 2:0..1 ) 0:( 0:0..4 3:3..7 ) 21:0..1 ] 15:- ]
6:[ 0:[ 0:( 0:( 0:0..1 1:0..3 ) 3:0..3 ) 32:7..7 33:0..1 35:0..7 ] 43:- 44:0..1 46:( 0:-3..0 2:0..1 ) 54:7..7 ]
6:[ 0:[ 0:- 1:( 0:[ 0:0..2 3:0..1 5:- ] 3:( 1:0..2 0:3..4 ) ) 49:0..1 51:- 52:[ 0:0..3 4:0..7 ] ] 7:- 15:0..1 ]
6:[ 0:[ 0:( 0:( 1:0..2 0:2..3 ) 3:0..2 ) 24:[ 0:-3..1 5:-2..-1 ] 6:0..1 14:0..1 31:- ] 32:( 0:- 0:0..1 1:-3..-2 ) ]
6:[ 51:( 0:0..1 2:0..2 1:0..1 ) 63:- 33:7..7 0:[ 0:0..15 16:0..4 21:0..2 24:0..2 ] 27:( 0:0..1 1:( 0:- 0:( 0:- 0:0..2 ) ) 3:0..2 ) ]
6:[ 0:[ 0:[ 0:( 0:0..2 2:0..2 ) 15:7..7 3:- 12:( 0:- 0:0..2 ) 7:- ] 16:- 17:7..7 18:( 0:0..1 0:- 1:0..2 ) ] 24:( 1:0..2 0:0..1 ) 30:- 31:0..3 ]
6:[ 62:0..1 0:[ 0:( 0:( 1:0..2 0:0..1 ) 3:( 0:- 0:0..2 ) ) 24:0..4 29:( 0:- 0:0..2 ) ] 6:7..7 48:( 0:1..2 1:0..6 ) 32:( 0:0..3 2:-1..0 3:0..1 ) ]
6:[ 0:[ 3:- 0:[ 0:( 0:0..2 0:- 2:0..2 ) 12:[ 0:0..2 3:- ] 16:0..1 18:[ 0:0..3 4:- 5:0..1 7:0..1 9:- ] ] 28:( 0:-3..-2 0:- 1:0..1 ) 7:- ] 32:0..1 ]
6:[ 25:( 0:0..1 1:( 0:( 0:- 0:- 0:0..2 ) 0:7..7 2:-3..-1 ) ) 62:0..1 31:- 49:[ 0:0..6 7:- 8:0..1 10:0..2 ] 0:[ 0:0..15 16:-3..-2 18:0..4 23:- 24:- ] ]
7:[ 0:( 0:0..5 5:0..2 3:( 0:0..1 1:0..1 ) ) 96:3..34 6:- 7:- ]
7:( 0:3..5 2:[ 0:( 0:2..5 0:- 2:0..1 ) 8:[ 0:0..1 2:0..1 4:0..3 8:- ] 17:- ] )
7:[ 0:[ 0:( 0:1..6 3:( 0:0..1 1:-1..3 ) ) 80:( 0:2..8 4:0..2 3:3..4 ) ] 6:- 7:- 14:7..7 ]
7:[ 0:( 0:0..7 3:0..2 5:0..2 ) 30:0..1 24:( 1:0..2 0:- 0:0..1 ) 96:( 0:0..3 2:0..1 3:0..3 ) ]
7:[ 3:7..7 0:[ 0:( 0:( 0:- 0:0..2 ) 2:( 0:0..5 3:0..2 ) ) 96:- ] 97:[ 0:0..16 17:-1..11 30:- ] ]
7:[ 0:[ 0:( 3:0..4 0:0..1 1:0..2 ) 40:( 0:-1..0 1:0..2 3:0..2 ) 6:-1..0 14:- 22:0..1 ] 64:( 0:0..1 1:0..8 ) ]
7:[ 0:0..4 5:- 6:[ 0:( 4:( 0:- 0:0..2 ) 0:[ 0:0..4 5:0..1 7:3..6 11:- 12:0..1 ] ) 48:( 2:0..2 0:0..1 1:-2..-1 ) ] ]
7:[ 0:( 0:( 0:0..1 0:- 1:( 0:0..1 1:3..4 ) ) 3:( 0:0..1 1:1..2 ) 5:2..3 ) 64:[ 0:0..11 12:0..1 14:0..1 16:- ] 81:0..1 ]
7:[ 0:( 0:[ 0:0..2 3:0..1 5:- 6:- ] 5:0..2 3:( 0:7..7 0:3..4 1:0..1 ) ) 124:( 0:- 0:0..3 ) 7:- 96:( 0:3..6 2:0..6 ) 15:- ]
7:[ 116:( 0:0..2 2:0..2 ) 3:- 7:- 0:( 0:( 0:- 0:- 0:( 0:- 0:0..2 ) ) 2:( 0:( 0:0..1 1:0..1 ) 0:- 2:[ 0:- 1:7..7 2:0..3 ] ) ) 96:0..19 ]
7:[ 0:[ 0:[ 0:( 4:0..4 0:0..14 ) 80:0..1 82:( 0:-1..0 0:- 1:0..1 ) 86:( 0:- 0:0..1 1:0..1 ) 90:- ] 91:( 0:- 0:0..3 ) 95:0..32 ] 15:7..7 31:- 47:- 63:- ]
8:[ 0:0..101 102:( 0:0..1 1:0..3 3:0..1 ) 118:( 0:0..15 4:-1..0 5:-2..-1 ) ]
8:[ 0:[ 0:( 0:( 0:- 0:0..2 ) 2:( 0:0..1 1:0..1 ) 4:( 1:0..2 0:- 0:0..1 ) ) 3:- 96:0..31 7:- ] 128:0..15 ]
8:[ 0:[ 0:0..64 65:[ 0:0..16 17:0..13 31:- ] 97:0..55 153:[ 0:7..7 1:0..4 6:- 7:0..3 ] 164:- ] 165:0..4 ]
8:[ 0:[ 0:( 0:0..5 3:( 0:3..9 3:0..2 ) ) 192:( 3:0..4 0:0..1 1:0..3 ) 6:- 232:( 3:0..2 0:0..1 1:0..3 ) ] 7:- ]
8:[ 0:[ 0:( 0:( 0:0..1 1:0..2 ) 3:( 0:0..1 1:0..10 ) ) 240:( 0:0..1 1:0..3 3:0..1 ) 6:- 176:( 0:0..15 4:0..3 ) ] 7:- 14:- ]
8:[ 0:7..7 1:0..1 3:( 0:[ 0:( 0:0..1 1:0..2 3:0..2 ) 14:- 6:0..1 15:- 24:[ 0:2..6 5:1..2 7:- ] ] 5:[ 0:0..4 5:7..7 6:- ] ) ]
8:[ 0:[ 0:( 0:[ 0:0..5 6:7..7 7:- ] 3:0..1 4:( 0:-3..-1 0:- 2:0..2 ) ) 192:( 0:1..8 3:0..7 ) 48:[ 0:0..7 8:0..2 11:- ] ] 60:- 61:- ]
9:[ 0:( 0:0..31 5:[ 0:( 0:-1..1 0:- 2:-2..0 ) 12:- 13:- 14:- 15:- ] ) 96:- ]
9:[ 0:( 0:( 0:0..1 1:0..1 2:0..1 ) 3:[ 0:( 0:0..2 2:0..2 4:0..2 ) 48:( 0:0..3 2:0..1 3:0..1 ) ] ) 24:- ]
9:[ 0:( 5:[ 0:( 0:0..3 2:0..1 ) 8:- ] 0:[ 0:( 0:0..2 2:0..4 ) 3:7..7 7:- 20:( 0:0..3 0:- 2:-2..-1 ) 28:( 0:0..1 1:0..1 ) ] ) 288:- ]
9:[ 0:( 0:[ 0:( 0:0..2 2:0..2 ) 3:- 7:- 12:( 0:7..7 0:-2..-1 1:0..1 ) ] 4:( 0:0..1 1:0..5 ) ) 192:- 193:[ 0:3..34 32:- ] 226:- 227:0..31 ]
9:[ 0:( 0:( 0:( 0:-3..0 0:- 2:0..1 ) 3:0..3 ) 5:[ 0:( 0:0..2 0:- 2:0..2 ) 12:( 0:7..7 0:- 0:0..3 ) 3:- 7:7..7 ] ) 352:0..1 354:- 355:( 0:0..1 1:0..3 3:0..2 ) ]
10:[ 0:0..511 512:[ 0:0..32 33:- 34:- ] 547:[ 0:0..41 42:- ] 590:0..127 ]
10:[ 15:- 0:( 4:( 0:0..3 2:( 0:- 0:-3..-2 1:0..1 ) 4:0..2 ) 0:0..14 ) 31:- 768:3..258 ]
10:[ 0:( 7:( 0:0..1 0:- 1:( 0:7..7 0:- 0:0..2 ) ) 0:0..98 ) 99:0..15 768:0..255 115:7..7 ]
10:[ 0:( 0:( 0:0..1 1:0..1 2:[ 0:0..2 3:- 4:3..4 ] ) 5:0..23 ) 24:-3..-2 26:7..7 768:( 0:0..15 4:0..15 ) ]
10:[ 0:( 0:[ 0:[ 0:0..15 16:0..2 ] 19:7..7 20:( 0:0..3 0:- 2:0..1 ) ] 5:( 2:-2..4 0:0..1 1:3..4 ) ) 28:- 29:7..7 896:0..127 ]
11:[ 0:( 7:( 0:0..1 1:( 0:0..1 1:0..2 ) ) 0:[ 0:0..3 4:0..1 6:- ] 3:( 0:( 0:1..2 0:7..7 1:-2..-1 ) 2:[ 0:- 1:0..2 ] ) ) 7:- 1536:0..511 ]
11:( 0:[ 0:3..6 4:- 5:- 6:- ] 3:[ 0:( 3:0..16 0:0..5 ) 136:( 0:0..1 1:0..7 ) 152:( 0:-2..-1 1:-3..-1 3:0..2 ) 176:( 0:0..3 2:0..3 4:0..4 ) 6:7..7 ] )
11:[ 0:( 0:( 0:[ 0:0..2 3:- 4:7..7 5:0..1 7:7..7 ] 3:( 0:0..1 1:0..1 ) ) 5:( 0:( 0:0..1 1:0..2 ) 4:( 0:- 0:3..5 ) 3:0..1 ) ) 192:7..7 1536:( 0:0..63 6:1..8 ) 193:- 194:- ]
11:( 0:( 0:0..1 1:0..1 ) 2:[ 0:[ 0:7..7 1:( 6:0..4 0:( 0:0..15 4:0..2 ) ) 321:7..7 322:- ] 113:[ 0:0..2 3:- 4:- 5:- 6:- ] 507:- 49:[ 0:0..4 5:0..2 8:0..2 ] 323:( 3:0..22 0:0..1 1:0..3 ) ] )
11:[ 0:( 0:0..2 2:0..8 ) 36:[ 0:- 1:- 2:0..1 4:[ 17:( 0:0..1 1:0..2 ) 544:[ 0:0..1 2:7..7 3:0..472 ] 0:( 0:2..18 5:0..16 ) ] 1024:[ 0:2..41 40:0..64 105:- 106:- ] ] 1167:[ 0:0..3 4:0..255 260:7..7 ] 1428:0..1 1430:0..4 ]
12:( 0:0..3 2:[ 0:( 4:0..2 0:2..15 ) 48:( 0:0..15 4:0..15 ) 304:0..6 311:[ 0:0..64 65:0..3 69:- 70:- 71:0..1 ] 384:[ 0:( 0:0..31 5:0..5 ) 192:( 4:( 0:0..1 1:0..9 ) 0:[ 0:- 1:0..1 3:- 4:- 5:0..9 ] ) 207:- 223:- ] ] )
13:( 0:[ 0:0..3 4:0..1 6:- 7:0..1 9:7..7 ] 4:[ 0:( 0:[ 0:( 0:0..1 0:- 1:0..1 ) 4:- 5:7..7 6:- ] 5:2..13 3:( 0:- 0:0..1 1:0..1 ) ) 7:7..7 384:0..127 ] )
13:[ 0:7..7 1:( 5:( 4:0..8 0:[ 0:7..7 1:0..1 3:- 4:0..3 8:0..1 ] ) 0:[ 0:( 0:0..2 2:0..2 ) 12:( 0:7..7 0:0..3 ) 16:[ 0:0..1 2:3..4 4:0..1 6:1..8 14:0..1 ] 3:7..7 ] ) 4609:- 4610:0..16 ]
13:( 0:[ 0:0..3 4:0..1 6:0..1 8:0..1 10:- ] 4:[ 27:7..7 28:- 384:( 0:0..7 5:2..4 3:0..3 ) 480:1..32 0:( 5:( 0:( 0:- 0:- 0:3..5 ) 2:( 0:7..7 0:0..2 ) ) 0:[ 0:[ 0:0..6 7:- 8:0..15 24:- 25:- ] 26:- ] ) ] )
13:( 0:( 0:0..1 0:- 1:0..1 ) 2:[ 0:( 0:( 0:( 0:-2..1 2:0..1 ) 3:0..1 4:( 0:- 0:- 0:0..3 ) ) 6:[ 3:- 0:( 0:2..4 2:0..2 ) 12:[ 0:3..10 8:0..2 ] 28:( 0:- 0:0..3 ) 23:0..4 ] ) 448:[ 0:0..31 32:- 33:- 34:0..7 ] 490:0..1 492:- 493:- ] )
14:[ 0:( 0:( 0:0..1 1:( 0:0..1 1:0..1 ) 3:0..1 ) 4:0..23 9:( 3:0..2 0:[ 0:0..3 4:3..4 6:- 7:- ] ) ) 384:- 12288:0..4095 385:- ]
22:[ 0:( 14:[ 0:[ 0:0..127 128:7..7 ] 129:( 0:0..3 2:0..1 ) 137:( 0:2..3 0:- 1:0..1 ) ] 0:[ 3:- 0:( 2:0..4 0:0..2 ) 20:( 2:0..2 0:7..7 0:0..3 ) 7:- 11:- ] 5:( 0:( 0:0..3 2:0..1 ) 3:( 0:0..3 2:0..1 3:0..6 ) ) ) 2310144:0..8192 ]
33:[ 0:- 1:( 23:0..512 0:( 0:[ 0:0..9 10:- 11:- 12:- 13:- ] 4:[ 0:- 1:2..10 10:0..25 ] ) 10:( 0:[ 0:0..176 177:2..6 182:0..15 ] 8:( 0:0..2 3:0..2 2:0..1 ) ) ) ]
41:[ 0:[ 0:- 1:[ 0:7..7 1:( 0:0..76497 17:0..8388608 ) ] 1099511758850:- 1099511758851:0..536870912 ] 1100048629764:7..7 1100048629765:- ]
42:[ 0:0..2199023255552 2199023255553:7..7 2199023255554:-2..16777214 2199040032771:( 16:0..25426599 0:0..65535 ) ]
42:[ 0:( 3:0..2 0:-3..4 ) 24:( 7:0..16 0:0..75 ) 2200:( 9:0..67 0:0..511 ) 37016:[ 0:7..7 1:-3..2199023255549 2199023255554:- ] 2199023292571:- ]
48:[ 0:( 8:1..65 0:0..255 ) 16640:- 16641:( 14:0..2097152 0:3..66 6:0..235 ) 34359771393:0..243403931865304 ]
53:[ 0:0..8919222774251396 8919222774251397:0..17592186044415 8936814960295813:7..7 8936814960295814:- 8936814960295815:( 14:0..512 0:0..16383 ) ]
53:[ 0:( 0:0..4207094784 32:[ 0:( 0:0..2263 15:0..32 12:0..7 ) 1081344:( 0:-2..-1 3:0..2 1:0..3 ) 1081368:- 1081369:- 1081370:- ] ) 4644453079842816:0..131072 4644453079973889:- ]
60:[ 0:0..576460752303423487 576460752303423488:( 22:0..2048 0:0..144 8:0..9662 ) 576460760897552384:0..396791192 ]
46:[ 0:( 0:0..1099511627775 40:0..4 43:0..4 ) 43980465111040:0..26388279066623 5497558138880:0..3298534883327 ]
64:[ 0:( 0:0..2 2:0..3458764513820540927 ) 13835058055282163712:0..4611686018427387903 3:- 7:- ]
64:( 0:-9223372036854775808..9223372036854775807 0:7..7 )
