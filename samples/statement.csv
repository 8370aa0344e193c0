Date,Description,Amount
12/01/2026,ACH HARBOR WORKSPACES RENT,-3200.00
12/02/2026,STRIPE PAYOUT 7741,8412.66
12/03/2026,AWS EMEA BILLING,-1254.18
12/04/2026,GOOGLE WORKSPACE,-216.00
12/07/2026,FIGMA MONTHLY,-45.00
12/07/2026,NOTION LABS,-45.00
12/09/2026,BRANCH DEPOSIT 0412,6150.00
12/10/2026,ZOOM.US 888-799,-14.99
12/11/2026,DELTA AIR REFUND,412.40
12/15/2026,GUSTO PAYROLL,-18940.52
12/16/2026,STRIPE PAYOUT 7802,9107.30
12/17/2026,WIRE IN KITE ROBOTICS GMBH,4775.00
12/18/2026,SLACK T04KQ,-87.50
12/21/2026,POS BLUE BOTTLE COFFEE,-63.25
12/23/2026,HISCOX INSURANCE,-148.33
12/30/2026,MONTHLY SERVICE FEE,-15.00
12/31/2026,INTEREST PAID,0.01
