{"racks":[{"letter":"a","name":"","columns":2,"shelves":[12,12,12,12,12]}],"spaces":[{"place":{"rack":"a","shelf":0,"column":0},"headroom":12,"has_tray":false,"lease":{"tenant":0}},{"place":{"rack":"a","shelf":1,"column":0},"headroom":12,"has_tray":false,"lease":{"tenant":0}},{"place":{"rack":"a","shelf":2,"column":0},"headroom":12,"has_tray":false,"lease":{"tenant":0}},{"place":{"rack":"a","shelf":3,"column":0},"headroom":12,"has_tray":false,"lease":{"tenant":0}},{"place":{"rack":"a","shelf":4,"column":0},"headroom":12,"has_tray":false,"lease":{"tenant":1}},{"place":{"rack":"a","shelf":0,"column":1},"headroom":12,"has_tray":false,"lease":{"tenant":1}},{"place":{"rack":"a","shelf":1,"column":1},"headroom":12,"has_tray":false,"lease":{"tenant":1}},{"place":{"rack":"a","shelf":2,"column":1},"headroom":12,"has_tray":false},{"place":{"rack":"a","shelf":3,"column":1},"headroom":12,"has_tray":false},{"place":{"rack":"a","shelf":4,"column":1},"headroom":12,"has_tray":false}],"tenants":[{"id":0,"name":"X","tag":"X","peak_bins":0},{"id":1,"name":"Y","tag":"Y","peak_bins":0}],"order":{"foods":["ready","produce","seafood","whole_cuts","eggs","ground_meat","poultry"]},"rent":3000.00,"record":{"started":"2027-03-01","accounts":[{"tenant":{"id":0,"name":"X","tag":"X","peak_bins":0},"is_removed":false},{"tenant":{"id":1,"name":"Y","tag":"Y","peak_bins":0},"is_removed":false}],"past":{"spans":[{"until":"2027-06-03","census":{"spaces":10,"rented":[4,3]}}]},"rents":[],"minimums":[],"minimum":950.00,"closed":{"2027-04":{"on":"2027-06-03","bill":{"rent":3300.00,"space_days":300,"lines":[{"account":0,"holder":{"tenant":{"id":0,"name":"X","tag":"X","peak_bins":0},"is_removed":false},"share":{"space_days":120,"charge":1320.00},"runs":[{"first":1,"last":30,"spaces":4}]},{"account":1,"holder":{"tenant":{"id":1,"name":"Y","tag":"Y","peak_bins":0},"is_removed":false},"share":{"space_days":90,"charge":990.00},"runs":[{"first":1,"last":30,"spaces":3}]}],"vacant":{"space_days":90,"charge":990.00},"minimum":1000.00,"floor":1000.00}}}}}