site,trip_cost,hours,closed,travel_minutes
Harbor Dental,60,Mon-Thu 08:00-17:00; Fri 08:00-12:00,2027-12-24..2028-01-02,30
Ridge Quarry,320,Mon-Fri 07:00-15:00,2027-07-26..2027-08-13,45
