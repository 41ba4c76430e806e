{"pots":[{"plant":{"species":"jericho","sugar":7000,"whorls":[{"cycle":0,"size":10000},{"cycle":0,"size":10000}],"scars":[],"cycles":[],"spell":{"moisture":0,"earned":0,"bud":0,"strain":0,"green_ticks":0}},"rig":{"saucer":"tin","wicks":2,"cover":"off"},"water":60000,"steps":[{"cue":"ripe","rig":{"saucer":"clay","wicks":1,"cover":"ajar"}}]},{"plant":{"species":"iwahiba","sugar":10000,"whorls":[{"cycle":0,"size":10000},{"cycle":0,"size":10000}],"scars":[],"cycles":[]},"rig":{"saucer":"bowl","wicks":2,"cover":"raised"},"water":0},{"plant":{"species":"sanjeevani","sugar":10000,"whorls":[{"cycle":0,"size":10000},{"cycle":0,"size":10000}],"scars":[],"cycles":[]},"rig":{"saucer":"bowl","wicks":2,"cover":"raised"},"water":0}],"now":36,"settled_ms":1803891600000}
