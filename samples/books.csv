Date,Description,Amount
2026-12-01,Office rent at Harbor,-3200.00
2026-12-01,Stripe payout,8412.66
2026-12-02,AWS hosting,-1245.18
2026-12-04,Google Workspace,-216.00
2026-12-06,Figma seats,-45.00
2026-12-06,Notion team plan,-45.00
2026-12-07,Alder Clinic invoice 2041,2400.00
2026-12-07,Birchwood School invoice 2044,1950.00
2026-12-08,Corvid Books invoice 2045,1800.00
2026-12-10,Zoom,-149.90
2026-12-10,Delta refund for canceled trip,-412.40
2026-12-15,Gusto payroll,-18940.52
2026-12-15,Stripe payout,9107.30
2026-12-15,Kite Robotics invoice 2039,4800.00
2026-12-18,Slack,-87.50
2026-12-19,Slack subscription,-87.50
2026-12-21,Team coffee,-63.25
2026-12-22,Hiscox liability insurance,-148.33
2026-12-29,Check 1042 to Okafor Law,-2750.00
