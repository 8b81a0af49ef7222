email,company,role
ann@acme.example,Acme Freight,Operations
raj@acme.example,Acme Freight,Finance
mei@acme.example,,Engineering
jonas@birch.example,Birch Labs,Engineering
pat@mail.example,Corner Bakery,Owner
dee@dunmore.example,Dunmore Systems,Executive
eli@elm.example,Elm Analytics,Engineering
rex@rival.example,Rival Inc,Marketing
