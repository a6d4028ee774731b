teen,employer,date,start,end
Maya,Corner Bakery,2027-01-11,15:30,17:30
Maya,Corner Bakery,2027-01-16,06:00,12:00
Omar,Corner Bakery,2027-01-15,06:30,11:00
