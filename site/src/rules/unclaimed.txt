amsterdam large  black  hard_case   four plain   nothing  -        | gray suit, dress shoes, electric razor, shirts
amsterdam medium red    soft_case   two  plain   ribbon   KL730265 | knitting needles, wool sweater, reading glasses
amsterdam large  navy   hard_case   four plain   nothing  -        | jeans, running shoes, laptop, phone charger
amsterdam medium green  backpack    zero plain   strap    -        | tent, hiking boots, camping stove, rain jacket
amsterdam medium black  soft_case   two  plain   nothing  -        | shirts, toiletries, umbrella, novel
london    large  black  soft_case   two  plain   strap    BA560371 | tweed jacket, tea, books, slippers
london    medium silver hard_case   four plain   nothing  -        | laptop, blue suit, headphones, toiletries
london    large  green  golf_bag    two  checks  nothing  -        | golf clubs, golf shoes, rain jacket
london    medium brown  duffel      zero plain   nothing  -        | rugby boots, towel, whisky, jeans
london    small  red    soft_case   two  checks  nothing  BA904416 | medicine, cardigan, shortbread, photo album
london    large  navy   trunk       zero plain   stickers -        | school blazer, books, cricket bat, duvet
paris     large  navy   hard_case   four plain   ribbon   -        | green silk dress, film camera, tinned sardines, sandals, diary
paris     medium black  hard_case   four plain   nothing  AF215530 | perfume, black dress, makeup, boots
paris     medium navy   hard_case   two  plain   nothing  -        | wine, jeans, books, phone charger
paris     small  white  soft_case   four stripes ribbon   -        | baby clothes, toy rabbit, blanket
paris     large  gray   soft_case   two  plain   nothing  -        | ski jacket, goggles, wool socks, gloves
paris     medium yellow hard_case   four plain   stickers KL482913 | watercolors, sketchbook, straw hat, sandals
paris     large  blue   hard_case   four plain   strap    -        | wetsuit, underwater camera, flippers, towel
frankfurt large  silver hard_case   four plain   stickers LH337082 | suit, laptop, fabric samples, shirts
frankfurt medium black  soft_case   four plain   nothing  -        | toiletries, sweater, marzipan, jeans
frankfurt large  gray   trunk       two  plain   strap    -        | stage lights, cables, toolkit
frankfurt small  orange backpack    zero plain   nothing  -        | climbing rope, chalk, water bottle
frankfurt medium blue   duffel      two  stripes nothing  LH671948 | football boots, tracksuit, trophy
frankfurt medium black  hard_case   four plain   ribbon   -        | medicine, winter coat, chess set
lisbon    medium blue   hard_case   four stripes nothing  -        | swimsuit, sunglasses, beach towel, novel
lisbon    large  black  hard_case   four plain   strap    TP846127 | port, painted tiles, linen shirts
lisbon    small  brown  soft_case   two  checks  nothing  -        | prayer book, shawl, medicine
lisbon    large  orange duffel      zero plain   strap    -        | wetsuit, surf wax, hoodie
lisbon    medium brown  guitar_case zero plain   ribbon   -        | Portuguese guitar, spare strings, black shawl
lisbon    large  white  golf_bag    zero plain   nothing  TP293754 | golf clubs, sun hat, polo shirts
istanbul  small  pink   hard_case   four dots    stickers -        | teddy bear, crayons, pajamas, swimsuit
istanbul  large  red    hard_case   four plain   strap    -        | small carpet, copper coffee pot, baklava
istanbul  large  black  soft_case   two  plain   ribbon   TK158609 | wedding suit, gifts, leather shoes
istanbul  medium white  box         zero plain   strap    -        | olive soap, dried figs, tea glasses
istanbul  medium pink   soft_case   four dots    nothing  -        | silk scarves, jewelry, makeup, dress
istanbul  small  black  backpack    zero plain   stickers -        | tablet, headphones, notebooks
new_york  large  black  guitar_case zero plain   stickers BA118204 | acoustic guitar, sheet music, harmonica
new_york  large  black  hard_case   four plain   stickers DL402786 | sneakers, vinyl records, baseball cap
new_york  large  green  duffel      zero plain   nothing  -        | sleeping bag, boots, fleece jacket
new_york  medium gray   hard_case   four plain   nothing  -        | laptop, running shoes, vitamins, shirts
new_york  large  red    golf_bag    two  stripes nothing  DL775031 | golf clubs, gloves, cigars
new_york  small  yellow backpack    zero dots    ribbon   -        | toy dinosaur, comics, raincoat
singapore large  brown  box         zero plain   stickers -        | bicycle helmet, bicycle pump, cycling shoes
singapore large  silver hard_case   four plain   strap    SQ624890 | camera, tripod, linen trousers, tea
singapore medium green  soft_case   four checks  nothing  -        | batik shirts, spices, gifts
singapore large  blue   backpack    zero plain   stickers -        | snorkel, hammock, travel journal, sandals
singapore medium brown  trunk       zero checks  strap    -        | porcelain vase, letters, silk robe
singapore medium orange hard_case   two  plain   nothing  -        | badminton rackets, sports shoes, snacks
