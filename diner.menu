# A sample menu. Copy it, and put in your own dishes.

# Tickets are printed in this order.
stations = Grill, Fryer, Pantry, Bar

# "@ Station" says who makes something, if that isn't the dish's own station.
[ingredients]
let = lettuce
tom = tomato
on = onion
pk = pickles
mayo = mayo
ch = cheese
parm = parmesan
crou = croutons
avo = avocado
bac = bacon
mush = mushrooms
chk = grilled chicken @ Grill
ice = ice
lem = lemon

[choice temperature]
r = rare
mr = medium rare
m = medium
mw = medium well
wd = well done

# What's "kept ready" needs no entry at the station that it comes from.
[choice side]
read as = with
kept ready = slaw
ff = fries @ Fryer
rings = onion rings @ Fryer
sal = salad @ Pantry
slaw = coleslaw @ Pantry
ns = no side

[choice bread]
read as = on
wht = white
rye = rye

[choice dressing]
read as = with
ranch = ranch
vin = vinaigrette

# This makes the option "sal" of the choice "side" a side, with parts of its own.
[option side sal]
comes with = tom on crou
may add = chk avo
choose = dressing (vin)

[allergies]
nut = nuts
pnut = peanuts
gf = gluten
dairy = dairy
shell = shellfish

[dish bgr]
name = burger
plural = burgers
station = Grill
comes with = let tom on pk
may add = ch bac avo mush
choose = temperature, side (ff)

[dish stk]
name = steak
plural = steaks
station = Grill
may add = on mush
choose = temperature, side

[dish club]
name = club sandwich
plural = club sandwiches
station = Pantry
comes with = bac let tom mayo
may add = ch avo
choose = bread (wht), side (ff)

[dish cae]
name = Caesar salad
plural = Caesar salads
station = Pantry
comes with = parm crou
may add = chk avo

[dish sal]
name = house salad
plural = house salads
station = Pantry
comes with = tom on crou
may add = chk avo
choose = dressing

[dish ff]
name = basket of fries
plural = baskets of fries
station = Fryer

[dish cola]
name = cola
plural = colas
station = Bar
comes with = ice
may add = lem
