person,skills,hours,away
Ann,electrical; backup; network,Mon-Fri 08:00-17:00,2027-08-02..2027-08-13
Bo,network; heights; backup,Mon-Thu 07:00-16:00,
