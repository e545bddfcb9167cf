name,kind,units
CH1_FLW,AI,gpm
CH1_KW,AI,kW
CH2_FLW,AI,gpm
CH2_KW,AI,kW
