product,name,margin,return_cost
pan,프라이팬 세트,28000,4000
kimchi,포기김치 10kg,12000,6000
ginseng,홍삼 스틱,45000,4000
coat,캐시미어 코트,42000,5000
