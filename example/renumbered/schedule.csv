id,description,kind,units
FT-3,Chiller 3 flow,sensor,gpm
JT-3,Chiller 3 power,sensor,kW
FT-4,Chiller 4 flow,sensor,gpm
JT-4,Chiller 4 power,sensor,kW
