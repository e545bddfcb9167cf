id,description,kind,units
TT-101,Supply temperature sensor on chiller one,sensor,°F
TT-102,Return temperature sensor on chiller one,sensor,°F
TC-101,Supply temperature setpoint for chiller one,setpoint,°F
FT-101,Chiller 1 flow,sensor,gpm
JT-101,Chiller 1 power,sensor,kW
XS-101,Chiller 1 status,status,
TT-201,Supply temperature sensor on chiller two,sensor,°F
TT-202,Return temperature sensor on chiller two,sensor,°F
TC-201,Supply temperature setpoint for chiller two,setpoint,°F
FT-201,Chiller 2 flow,sensor,gpm
JT-201,Chiller 2 power,sensor,kW
XS-201,Chiller 2 status,status,
TT-301,Supply temperature sensor on chiller three,sensor,°F
TT-302,Return temperature sensor on chiller three,sensor,°F
TC-301,Supply temperature setpoint for chiller three,setpoint,°F
FT-301,Chiller 3 flow,sensor,gpm
JT-301,Chiller 3 power,sensor,kW
XS-301,Chiller 3 status,status,
XS-411,Chilled water pump 1 status,status,
SC-411,Chilled water pump 1 speed,command,%
XS-421,Chilled water pump 2 status,status,
SC-421,Chilled water pump 2 speed,command,%
SC-511,Cooling tower 1 fan speed,command,%
TT-511,Cooling tower 1 basin temperature,sensor,°F
VS-511,Cooling tower 1 vibration alarm,alarm,
SC-521,Cooling tower 2 fan speed,command,%
TT-521,Cooling tower 2 basin temperature,sensor,°F
VS-521,Cooling tower 2 vibration alarm,alarm,
TT-001,Outside air temperature,sensor,°F
PT-001,Chilled water differential pressure,sensor,psi
