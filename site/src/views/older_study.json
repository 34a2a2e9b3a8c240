{"setup":{"readings":{"drag_a":1.525,"drag_b":1.475,"dynamic_pressure":540,"air_pressure":101,"temperature":20,"chord":300,"span":800,"flow":"turbulent","top_speed":60},"sources":["independent","independent","independent","independent","a","a"],"instruments":[
{"id":1,"name":"Hobby load cell","kind":"force","low":0,"high":20,"percent_of_reading":0,"percent_of_scale":0.085,"fixed_error":0,"terms":"buy","cost":45.00,"is_available":true},
{"id":2,"name":"Bending beam cell","kind":"force","low":0,"high":10,"percent_of_reading":0.1,"percent_of_scale":0.1,"fixed_error":0,"terms":"buy","cost":380.00,"is_available":true},
{"id":3,"name":"Sting balance","kind":"force","low":0,"high":25,"percent_of_reading":0.1,"percent_of_scale":0.025,"fixed_error":0,"terms":"borrow","cost":900.00,"is_available":true},
{"id":4,"name":"Precision load cell","kind":"force","low":0,"high":3,"percent_of_reading":0.05,"percent_of_scale":0.1,"fixed_error":0,"terms":"buy","cost":1450.00,"is_available":true},
{"id":5,"name":"Microbalance","kind":"force","low":0,"high":1,"percent_of_reading":0,"percent_of_scale":0.02,"fixed_error":0,"terms":"borrow","cost":0.00,"is_available":true},
{"id":6,"name":"U-tube manometer","kind":"pressure_difference","low":0,"high":2500,"percent_of_reading":0,"percent_of_scale":0,"fixed_error":9.8,"terms":"borrow","cost":0.00,"is_available":true},
{"id":7,"name":"Handheld manometer","kind":"pressure_difference","low":0,"high":2000,"percent_of_reading":0.5,"percent_of_scale":0.2,"fixed_error":0,"terms":"buy","cost":160.00,"is_available":true},
{"id":8,"name":"Pressure transducer","kind":"pressure_difference","low":0,"high":1000,"percent_of_reading":0,"percent_of_scale":0.4,"fixed_error":0,"terms":"buy","cost":520.00,"is_available":true},
{"id":9,"name":"Betz micromanometer","kind":"pressure_difference","low":0,"high":2500,"percent_of_reading":0.1,"percent_of_scale":0,"fixed_error":1,"terms":"borrow","cost":1100.00,"is_available":true},
{"id":10,"name":"Airport weather report","kind":"absolute_pressure","low":90,"high":108,"percent_of_reading":0,"percent_of_scale":0,"fixed_error":2.5,"terms":"borrow","cost":0.00,"is_available":true},
{"id":11,"name":"Digital barometer","kind":"absolute_pressure","low":30,"high":110,"percent_of_reading":0,"percent_of_scale":0,"fixed_error":0.15,"terms":"buy","cost":85.00,"is_available":true},
{"id":12,"name":"Wall thermometer","kind":"temperature","low":-10,"high":50,"percent_of_reading":0,"percent_of_scale":0,"fixed_error":4,"terms":"borrow","cost":0.00,"is_available":true},
{"id":13,"name":"Type K thermocouple","kind":"temperature","low":-50,"high":400,"percent_of_reading":0,"percent_of_scale":0,"fixed_error":2.2,"terms":"buy","cost":35.00,"is_available":true},
{"id":14,"name":"Platinum probe","kind":"temperature","low":-50,"high":200,"percent_of_reading":0.2,"percent_of_scale":0,"fixed_error":0.15,"terms":"buy","cost":140.00,"is_available":true},
{"id":15,"name":"Tape measure","kind":"length","low":0,"high":3000,"percent_of_reading":0,"percent_of_scale":0,"fixed_error":2,"terms":"borrow","cost":0.00,"is_available":true},
{"id":16,"name":"Steel rule","kind":"length","low":0,"high":1000,"percent_of_reading":0,"percent_of_scale":0,"fixed_error":0.8,"terms":"buy","cost":60.00,"is_available":true},
{"id":17,"name":"Long caliper","kind":"length","low":0,"high":450,"percent_of_reading":0,"percent_of_scale":0,"fixed_error":0.08,"terms":"buy","cost":210.00,"is_available":true},
{"id":18,"name":"Measuring arm","kind":"length","low":0,"high":1800,"percent_of_reading":0,"percent_of_scale":0,"fixed_error":0.05,"terms":"borrow","cost":650.00,"is_available":true}]},"split":{"shares":[300,300,40,60,170,80,50],"locked":[false,false,false,false,false,false,true]},"kits":[
{"id":1,"name":"Shoestring","instrument_ids":[1,8,10,12,15,15],"split":{"shares":[485,165,25,45,155,75,50],"locked":[false,false,false,false,false,false,true]}},
{"id":2,"name":"All-rounder","instrument_ids":[3,9,10,12,16,15],"split":{"shares":[159,158,158,158,159,158,50],"locked":[false,false,false,false,false,false,true]}},
{"id":3,"name":"Light winds","instrument_ids":[4,9,11,13,16,16],"split":{"shares":[60,60,20,30,40,20,770],"locked":[false,false,false,false,false,false,true]}}]}
