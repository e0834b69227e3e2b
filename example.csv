invoice,amount,load
A-101,"1,850.00",Tulsa to Memphis
A-102,640.00,Memphis to Little Rock
A-103,"2,312.75",Little Rock to Denver
A-104,640.00,Memphis to Little Rock
A-105,665.00,Denver to Cheyenne
A-106,"1,420.50",Cheyenne to Omaha
A-107,980.25,Omaha to Tulsa
A-108,"3,105.00",Tulsa to Phoenix
