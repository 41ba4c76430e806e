{"pots":[{"plant":{"species":"jericho","sugar":10000,"whorls":[{"cycle":0,"size":10000},{"cycle":0,"size":10000}],"scars":[{"frond":0,"cycle":1},{"frond":5,"cycle":1},{"frond":10,"cycle":1},{"frond":15,"cycle":1},{"frond":4,"cycle":1}],"cycles":[{"green_ticks":121,"was_repaid":true,"bud":0}]},"rig":{"saucer":"tin","wicks":2,"cover":"off"},"water":0},{"plant":{"species":"iwahiba","sugar":7000,"whorls":[{"cycle":0,"size":10000},{"cycle":0,"size":10000}],"scars":[],"cycles":[{"green_ticks":0,"was_repaid":false,"bud":0}]},"rig":{"saucer":"bowl","wicks":2,"cover":"raised"},"water":0},{"plant":{"species":"sanjeevani","sugar":5816,"whorls":[{"cycle":0,"size":10000},{"cycle":0,"size":10000},{"cycle":1,"size":10000},{"cycle":2,"size":10000},{"cycle":3,"size":10000},{"cycle":4,"size":10000},{"cycle":5,"size":10000},{"cycle":6,"size":10000},{"cycle":7,"size":10000},{"cycle":8,"size":10000},{"cycle":9,"size":10000},{"cycle":10,"size":10000}],"scars":[{"frond":0,"cycle":11},{"frond":53,"cycle":11},{"frond":10,"cycle":11},{"frond":63,"cycle":11},{"frond":20,"cycle":11},{"frond":73,"cycle":11},{"frond":30,"cycle":11},{"frond":83,"cycle":11},{"frond":40,"cycle":11},{"frond":93,"cycle":11},{"frond":50,"cycle":11},{"frond":7,"cycle":11},{"frond":60,"cycle":11}],"cycles":[{"green_ticks":576,"was_repaid":true,"bud":10000},{"green_ticks":602,"was_repaid":true,"bud":10000},{"green_ticks":551,"was_repaid":true,"bud":10000},{"green_ticks":599,"was_repaid":true,"bud":10000},{"green_ticks":512,"was_repaid":true,"bud":10000},{"green_ticks":624,"was_repaid":true,"bud":10000},{"green_ticks":610,"was_repaid":true,"bud":10000},{"green_ticks":611,"was_repaid":true,"bud":10000},{"green_ticks":612,"was_repaid":true,"bud":10000},{"green_ticks":567,"was_repaid":true,"bud":10000}],"spell":{"moisture":5817,"earned":816,"bud":0,"strain":255,"green_ticks":15}},"rig":{"saucer":"tin","wicks":3,"cover":"off"},"water":0}],"now":32206,"settled_ms":1800000000000}
