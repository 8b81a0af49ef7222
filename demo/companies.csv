company,domains,industry,employees,country
Acme Freight,acme.example,Logistics,420,US
Birch Labs,birch.example birchlabs.example,Software,85,DE
Corner Bakery,bakery.example,Food,6,US
Dunmore Systems,dunmore.example,Software,900,CA
Elm Analytics,elm.example,Software,12,US
Rival Inc,rival.example,Competitor,300,US
