PayPal
Microsoft
Visa
Vista
