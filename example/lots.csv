lot,liters,varietal,vintage,region
T1,6000,Cabernet Sauvignon,2024,Napa Valley
T2,2500,Cabernet Sauvignon,2023,Sonoma Valley
T3,1800,Merlot,2024,Napa Valley
T4,400,Petit Verdot,2024,Napa Valley
