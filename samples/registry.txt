Diapers (any brand, newborn size), 98%
Onesies (0-3 months), 97%
Baby wipes, 95%
Board books, 95%
Blanket (Grandma is knitting one), 92%
Stuffed animal, 90%
Bibs (set of 3), 88%
Burp cloths, 85%
Swaddles, 85%
Socks (6 pairs), 82%
Pajamas, 80%
Bottles, 80%
Pacifiers, 78%
Hooded towel, 75%
Gift card, 75%
Teether, 72%
Rattle (wooden), 70%
Baby lotion, 68%
Washcloths, 65%
Crib sheets, 62%
Diaper cream, 60%
Bath toys, 58%
Hat, 55%
Sleep sack, 55%
Diaper bag, 50%
Play mat, 48%
Thermometer, 45%
Nail clippers, 45%
Sound machine (www.example.com/registry/sound-machine), 42%
Baby monitor, 40%
Baby carrier (sage green, from the registry), 38%
