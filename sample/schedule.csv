segment,product,kind,start,end
S01,pan,live,2025-10-10 21:00,2025-10-10 22:00
S02,kimchi,rerun,2025-10-11 02:00,2025-10-11 03:00
S03,kimchi,live,2025-10-17 21:00,2025-10-17 22:00
S04,ginseng,rerun,2025-10-18 02:00,2025-10-18 03:00
S05,ginseng,live,2025-10-24 21:00,2025-10-24 22:00
S06,pan,rerun,2025-10-25 02:00,2025-10-25 03:00
S07,pan,live,2025-10-31 21:00,2025-10-31 22:00
S08,kimchi,rerun,2025-11-01 02:00,2025-11-01 03:00
S09,kimchi,live,2025-11-07 21:00,2025-11-07 22:00
S10,ginseng,rerun,2025-11-08 02:00,2025-11-08 03:00
S11,coat,live,2025-11-14 21:00,2025-11-14 22:00
S12,pan,rerun,2025-11-15 02:00,2025-11-15 03:00
S13,coat,live,2025-11-21 21:00,2025-11-21 22:00
S14,kimchi,rerun,2025-11-22 02:00,2025-11-22 03:00
