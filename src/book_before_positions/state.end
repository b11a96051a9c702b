
3127995433 40800 61 2 5466
