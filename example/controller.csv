name,kind,units
B1CH01FLW,AI,gpm
B1CH01KW,AI,kW
B1CH01RWT,AI,degF
B1CH01STS,BI,
B1CH01SWT,AI,degF
B1CH01SWTSP,AO,degF
B1CH02FLW,AI,psi
B1CH02KW,AI,kW
B1CH02RWT,AI,degF
B1CH02STS,BI,
B1CH02SWT,AI,degF
B1CH02SWTSP,AO,degF
B1CH03FLW,AI,gpm
B1CH03KW,AI,kW
B1CH03OILT,AI,degF
B1CH03STS,BI,
B1CH03SWT,AI,degF
B1CH03SWTSP,AO,degF
B1CHWDP,AI,psi
B1CHWP01SPD,AO,%
B1CHWP01STS,BI,
B1CHWP02SPD,AO,%
B1CHWP02STS,BI,
B1CT11BSNT,AI,degF
B1CT11FANSPD,AO,%
B1CT11VIBALM,BI,
B1CT12BSNT,AI,degF
B1CT12FANSPD,AO,%
B1OAT,AI,degF
