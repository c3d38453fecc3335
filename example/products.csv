code,name,kind,bottles_per_case,cases_per_pallet
7891000000014,Cola 2 L,drink,6,80
7891000000021,Guaraná 2 L,drink,6,80
7891000000038,Pilsen 600 ml,drink,24,42
7891000000045,Água 500 ml,drink,12,120
7891000000090,Engradado,crate,,42
