id,name
TT-201,B1CH02SWT
