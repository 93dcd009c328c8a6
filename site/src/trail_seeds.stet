// The seed of each trail orchard, as scripts/find_trail_seeds.stet found them.
// Links and saved ladders depend on these, so they must never change.

pub const gentle: [Int; 200] = [
  136, 269, 310, 427, 505, 558, 712, 733, 851, 884,
  996, 1118, 1138, 1142, 1211, 1266, 1276, 1337, 1509, 1533,
  1546, 1560, 1588, 1589, 1661, 1733, 1777, 1827, 1898, 1906,
  1973, 1998, 2021, 2119, 2201, 2237, 2341, 2358, 2359, 2420,
  2449, 2481, 2533, 2692, 2737, 2742, 2801, 2843, 2950, 2983,
  3060, 3085, 3127, 3131, 3156, 3240, 3281, 3497, 3553, 3560,
  3745, 3906, 3922, 4040, 4301, 4307, 4340, 4345, 4440, 4525,
  4563, 4577, 4607, 4771, 4787, 4797, 4815, 4856, 4993, 5022,
  5055, 5057, 5106, 5213, 5300, 5421, 5470, 5561, 5567, 5580,
  5643, 5863, 5989, 6063, 6207, 6215, 6270, 6297, 6388, 6391,
  6470, 6583, 6661, 6693, 6925, 7013, 7063, 7109, 7190, 7228,
  7232, 7234, 7299, 7351, 7393, 7615, 7634, 7704, 7801, 7923,
  8016, 8033, 8085, 8129, 8243, 8287, 8318, 8465, 8554, 8570,
  8577, 8589, 8685, 8734, 8748, 9024, 9184, 9287, 9360, 9506,
  9592, 9915, 9957, 10049, 10055, 10136, 10164, 10228, 10498, 10511,
  10615, 10652, 10660, 10663, 10710, 10759, 10825, 10899, 10927, 11009,
  11015, 11125, 11159, 11197, 11204, 11218, 11269, 11469, 11485, 11494,
  11600, 11640, 11826, 11924, 11934, 11958, 12027, 12084, 12099, 12149,
  12153, 12426, 12469, 12497, 12693, 12695, 12818, 12824, 12842, 12902,
  13070, 13104, 13144, 13227, 13325, 13438, 13444, 13462, 13498, 13541,
]

pub const tricky: [Int; 200] = [
  13552, 13553, 13565, 13577, 13580, 13583, 13586, 13592, 13593, 13597,
  13602, 13609, 13615, 13634, 13644, 13661, 13662, 13671, 13697, 13699,
  13703, 13706, 13708, 13721, 13736, 13738, 13748, 13750, 13760, 13769,
  13775, 13792, 13793, 13799, 13817, 13818, 13819, 13820, 13821, 13825,
  13828, 13829, 13833, 13835, 13852, 13874, 13879, 13893, 13899, 13910,
  13911, 13932, 13933, 13945, 13950, 13971, 13976, 13980, 13983, 13995,
  13998, 13999, 14000, 14006, 14007, 14010, 14012, 14019, 14020, 14023,
  14024, 14033, 14040, 14045, 14052, 14070, 14078, 14081, 14083, 14084,
  14087, 14118, 14121, 14132, 14140, 14141, 14146, 14172, 14174, 14177,
  14180, 14184, 14187, 14197, 14201, 14210, 14222, 14230, 14234, 14238,
  14239, 14241, 14245, 14247, 14253, 14257, 14270, 14271, 14272, 14273,
  14291, 14300, 14301, 14307, 14318, 14326, 14330, 14332, 14334, 14346,
  14354, 14368, 14369, 14384, 14385, 14402, 14409, 14411, 14415, 14417,
  14420, 14422, 14424, 14425, 14434, 14450, 14451, 14453, 14467, 14475,
  14476, 14510, 14522, 14529, 14533, 14542, 14561, 14562, 14563, 14568,
  14570, 14582, 14585, 14591, 14595, 14598, 14605, 14606, 14619, 14620,
  14622, 14624, 14626, 14628, 14629, 14633, 14636, 14654, 14655, 14661,
  14675, 14680, 14689, 14691, 14706, 14711, 14713, 14731, 14733, 14735,
  14741, 14748, 14750, 14756, 14761, 14772, 14773, 14776, 14778, 14795,
  14799, 14802, 14805, 14816, 14827, 14834, 14837, 14850, 14872, 14877,
]

pub const knotty: [Int; 200] = [
  14886, 14899, 14970, 14982, 14997, 15006, 15013, 15025, 15038, 15053,
  15058, 15060, 15062, 15064, 15069, 15072, 15090, 15094, 15106, 15118,
  15122, 15135, 15153, 15154, 15159, 15162, 15185, 15192, 15210, 15214,
  15231, 15235, 15244, 15248, 15287, 15292, 15306, 15340, 15343, 15362,
  15400, 15405, 15411, 15429, 15448, 15454, 15460, 15476, 15489, 15491,
  15493, 15529, 15530, 15547, 15585, 15607, 15611, 15622, 15626, 15644,
  15652, 15665, 15706, 15707, 15715, 15720, 15737, 15751, 15761, 15786,
  15789, 15794, 15797, 15812, 15813, 15819, 15826, 15844, 15853, 15854,
  15866, 15874, 15875, 15887, 15903, 15907, 15924, 15935, 15955, 15963,
  15971, 15976, 15980, 15983, 15984, 15988, 15991, 16003, 16012, 16081,
  16133, 16142, 16145, 16146, 16148, 16158, 16202, 16216, 16232, 16237,
  16293, 16295, 16297, 16301, 16338, 16344, 16346, 16378, 16384, 16410,
  16417, 16421, 16433, 16445, 16450, 16451, 16464, 16481, 16487, 16514,
  16522, 16533, 16544, 16549, 16553, 16564, 16578, 16580, 16583, 16615,
  16618, 16625, 16635, 16647, 16651, 16657, 16668, 16674, 16681, 16683,
  16692, 16719, 16730, 16749, 16758, 16773, 16817, 16824, 16839, 16841,
  16843, 16851, 16859, 16866, 16875, 16880, 16882, 16893, 16924, 16945,
  16955, 16996, 17003, 17026, 17032, 17045, 17047, 17049, 17072, 17075,
  17108, 17118, 17126, 17156, 17162, 17164, 17199, 17205, 17215, 17220,
  17233, 17239, 17294, 17319, 17323, 17334, 17338, 17352, 17368, 17401,
]
