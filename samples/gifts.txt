# A gift, a comma, and the chance that it's among the presents.
Diapers, 98%
Onesies, 97%
Baby wipes, 95%
Board books, 95%
Blanket, 92%
Stuffed animal, 90%
Bibs, 88%
Burp cloths, 85%
Swaddles, 85%
Socks, 82%
Pajamas, 80%
Bottles, 80%
Pacifiers, 78%
Hooded towel, 75%
Gift card, 75%
Teether, 72%
Rattle, 70%
Baby lotion, 68%
Washcloths, 65%
Crib sheets, 62%
Diaper cream, 60%
Bath toys, 58%
Hat, 55%
Sleep sack, 55%
Diaper bag, 50%
Play mat, 48%
Thermometer, 45%
Nail clippers, 45%
Sound machine, 42%
Baby monitor, 40%
Baby carrier, 38%
Nursing pillow, 35%
Booties, 35%
Night light, 32%
Baby bathtub, 30%
Memory book, 28%
Changing pad, 25%
Bouncer, 22%
Mobile, 20%
High chair, 18%
Car seat, 15%
Stroller, 15%
Handmade quilt, 12%
Bottle warmer, 12%
Humidifier, 10%
Piggy bank, 8%
Crib, 5%
Rocking horse, 3%
