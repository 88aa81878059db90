kind,document,date,item,description,quantity,unit_price,order_ref,delivery_ref
order,PO-4101,2026-11-02,GLV-M,"Nitrile gloves, medium",40,6.40,,
order,PO-4101,2026-11-02,TIP-200,"Pipette tips, 200 µL",24,11.25,,
order,PO-4101,2026-11-02,FLK-250,"Conical flask, 250 mL",12,4.80,,
order,PO-4107,2026-11-04,TNR-26,Toner cartridge,4,58.00,,
order,PO-4107,2026-11-04,PAP-A4,"Copy paper, A4",30,3.95,,
order,PO-4115,2026-11-09,ETH-1L,"Ethanol, 1 L",10,17.50,,
order,PO-4115,2026-11-09,PET-90,"Petri dishes, 90 mm",50,0.35,,
order,PO-4122,2026-11-12,GLV-M,"Nitrile gloves, medium",20,6.40,,
order,PO-4122,2026-11-12,PIP-1K,"Pipettor, 1000 µL",3,189.00,,
order,PO-4130,2026-11-16,MIC-SL,Microscope slides,15,7.20,,
delivery,DN-771,2026-11-10,GLV-M,"Nitrile gloves, medium",25,,PO-4101,
delivery,DN-771,2026-11-10,FLK-250,"Conical flask, 250 mL",12,,PO-4101,
delivery,DN-774,2026-11-11,PAP-A4,"Copy paper, A4",30,,PO-4107,
delivery,DN-774,2026-11-11,TNR-26,Toner cartridge,4,,,
delivery,DN-780,2026-11-17,ETH-1L,"Ethanol, 1 L",6,,PO-4115,
delivery,DN-780,2026-11-17,PET-90,"Petri dishes, 90 mm",55,,PO-4115,
delivery,DN-786,2026-11-20,PIP-1K,"Pipettor, 1000 µL",2,,PO-4122,
delivery,DN-786,2026-11-20,GLV-M,"Nitrile gloves, medium",35,,PO-4101; PO-4122,
delivery,DN-791,2026-11-24,TIP-200,"Pipette tips, 200 µL",24,,,
delivery,DN-795,2026-11-26,ETH-1L,"Ethanol, 1 L",4,,,
delivery,DN-798,2026-11-27,MIC-SL,Microscope slides,10,,PO-4130,
invoice,INV-9001,2026-11-25,GLV-M,"Nitrile gloves, medium",60,6.40,,DN-771; DN-786
invoice,INV-9001,2026-11-25,PIP-1K,"Pipettor, 1000 µL",3,189.00,PO-4122,
invoice,INV-9001,2026-11-25,FLK-250,"Conical flask, 250 mL",12,4.80,PO-4101,
invoice,INV-9004,2026-11-26,TNR-26,Toner cartridge,4,58.00,PO-4107,
invoice,INV-9004,2026-11-26,PAP-A4,"Copy paper, A4",30,3.95,PO-4107,
invoice,INV-9012,2026-11-30,ETH-1L,"Ethanol, 1 L",10,18.25,PO-4115,
invoice,INV-9012,2026-11-30,TIP-200,"Pipette tips, 200 µL",24,11.25,,
invoice,INV-9012,2026-11-30,PET-90,"Petri dishes, 90 mm",50,0.35,,DN-780
invoice,INV-9020,2026-12-03,FLK-250,"Conical flask, 250 mL",12,4.80,PO-4101,DN-802
