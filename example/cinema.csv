teen,employer,date,start,end
Maya,Star Cinema,2027-01-11,17:45,19:30
Maya,Star Cinema,2027-01-13,17:00,21:00
Maya,Star Cinema,2027-01-15,21:00,01:00
Omar,Star Cinema,2027-01-14,18:00,21:00
Omar,Star Cinema,2027-01-17,16:00,20:00
