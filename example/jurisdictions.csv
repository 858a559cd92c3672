jurisdiction,varietal,vintage,region
Home,75,95,85
Export,85,85,85
