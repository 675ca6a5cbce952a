site,job,last_done,every_days,early_days,minutes,skills
Harbor Dental,Test UPS batteries,2026-11-02,90,21,45,electrical
Harbor Dental,Restore a backup,2026-11-20,60,14,90,backup
Harbor Dental,Inspect the network cabinet,2026-06-15,365,60,120,network
Ridge Quarry,Test UPS batteries,2026-10-01,90,21,60,electrical
Ridge Quarry,Restore a backup,2026-10-26,90,30,120,backup
Ridge Quarry,Inspect the radio link,2026-09-10,180,60,150,network; heights
