{"racks":[{"letter":"a","name":"","columns":5,"shelves":[12,12]}],"spaces":[{"place":{"rack":"a","shelf":0,"column":0},"headroom":12,"has_tray":false},{"place":{"rack":"a","shelf":1,"column":0},"headroom":12,"has_tray":false,"lease":{"tenant":1}},{"place":{"rack":"a","shelf":0,"column":1},"headroom":12,"has_tray":false},{"place":{"rack":"a","shelf":1,"column":1},"headroom":12,"has_tray":false,"lease":{"tenant":1}},{"place":{"rack":"a","shelf":0,"column":2},"headroom":12,"has_tray":false},{"place":{"rack":"a","shelf":1,"column":2},"headroom":12,"has_tray":false,"lease":{"tenant":1}},{"place":{"rack":"a","shelf":0,"column":3},"headroom":12,"has_tray":false},{"place":{"rack":"a","shelf":1,"column":3},"headroom":12,"has_tray":false},{"place":{"rack":"a","shelf":0,"column":4},"headroom":12,"has_tray":false},{"place":{"rack":"a","shelf":1,"column":4},"headroom":12,"has_tray":false}],"tenants":[{"id":1,"name":"Y","tag":"Y","peak_bins":0}],"order":{"foods":["ready","produce","seafood","whole_cuts","eggs","ground_meat","poultry"]},"rent":3100.00,"record":{"started":"2027-03-01","accounts":[{"tenant":{"id":0,"name":"X","tag":"X","peak_bins":0},"is_removed":true},{"tenant":{"id":1,"name":"Y","tag":"Y","peak_bins":0},"is_removed":false}],"past":{"spans":[{"until":"2027-03-06","census":{"spaces":10,"rented":[4,3]}},{"until":"2027-03-11","census":{"spaces":10,"rented":[4,5]}},{"until":"2027-04-05","census":{"spaces":10,"rented":[4,3]}}]},"rents":[],"closed":{"2027-03":{"on":"2027-04-01","bill":{"rent":3100.00,"space_days":310,"lines":[{"account":0,"holder":{"tenant":{"id":0,"name":"X","tag":"X","peak_bins":0},"is_removed":false},"share":{"space_days":124,"charge":1240.00},"runs":[{"first":1,"last":31,"spaces":4}]},{"account":1,"holder":{"tenant":{"id":1,"name":"Y","tag":"Y","peak_bins":0},"is_removed":false},"share":{"space_days":103,"charge":1030.00},"runs":[{"first":1,"last":5,"spaces":3},{"first":6,"last":10,"spaces":5},{"first":11,"last":31,"spaces":3}]}],"vacant":{"space_days":83,"charge":830.00}}}}}}
