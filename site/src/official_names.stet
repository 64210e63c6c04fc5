// The official names that the page starts with. They're a sample for New Brunswick, and editors add
// their own.
import ./language { Both }

pub const official_names: List<Both> = translated.map(((english, french)) => Both {
  english,
  french,
}) + untranslated.map(name => Both { english: name, french: name })

// Other ways to write a listed name, which is given in English.
pub const variants: [(Str, Str)] = [
  ("N.B.", "New Brunswick"),
  ("N.-B.", "New Brunswick"),
  ("NB", "New Brunswick"),
  ("rivière Saint-Jean", "Saint John River"),
]

const untranslated: [Str] = [
  "Alberta",
  "Bathurst",
  "Bouctouche",
  "Campbellton",
  "Caraquet",
  "Dieppe",
  "Edmundston",
  "Fredericton",
  "Grand Manan",
  "Manitoba",
  "Memramcook",
  "Miramichi",
  "Moncton",
  "Nunavut",
  "Ontario",
  "Oromocto",
  "Quispamsis",
  "Riverview",
  "Rothesay",
  "Saint John",
  "Saskatchewan",
  "Shediac",
  "Shippagan",
  "Sussex",
  "Tracadie",
  "Woodstock",
  "Yukon",
]

const translated: [(Str, Str)] = [
  ("New Brunswick", "Nouveau-Brunswick"),
  ("Nova Scotia", "Nouvelle-Écosse"),
  ("Prince Edward Island", "Île-du-Prince-Édouard"),
  ("Newfoundland and Labrador", "Terre-Neuve-et-Labrador"),
  ("Quebec", "Québec"),
  ("British Columbia", "Colombie-Britannique"),
  ("Northwest Territories", "Territoires du Nord-Ouest"),
  ("Grand Falls", "Grand-Sault"),
  ("Acadian Peninsula", "Péninsule acadienne"),
  ("Albert County", "comté d’Albert"),
  ("Carleton County", "comté de Carleton"),
  ("Charlotte County", "comté de Charlotte"),
  ("Gloucester County", "comté de Gloucester"),
  ("Kent County", "comté de Kent"),
  ("Kings County", "comté de Kings"),
  ("Madawaska County", "comté de Madawaska"),
  ("Northumberland County", "comté de Northumberland"),
  ("Queens County", "comté de Queens"),
  ("Restigouche County", "comté de Restigouche"),
  ("Sunbury County", "comté de Sunbury"),
  ("Victoria County", "comté de Victoria"),
  ("Westmorland County", "comté de Westmorland"),
  ("York County", "comté de York"),
  ("Saint John County", "comté de Saint-Jean"),
  ("Bay of Fundy", "baie de Fundy"),
  ("Chaleur Bay", "baie des Chaleurs"),
  ("Northumberland Strait", "détroit de Northumberland"),
  ("Gulf of St. Lawrence", "golfe du Saint-Laurent"),
  ("Saint John River", "fleuve Saint-Jean"),
  ("Miramichi River", "rivière Miramichi"),
  ("Petitcodiac River", "rivière Petitcodiac"),
  ("Kennebecasis River", "rivière Kennebecasis"),
  ("Confederation Bridge", "pont de la Confédération"),
  ("Trans-Canada Highway", "route transcanadienne"),
  ("Fundy National Park", "parc national Fundy"),
  ("Kouchibouguac National Park", "parc national Kouchibouguac"),
  ("Mactaquac Provincial Park", "parc provincial Mactaquac"),
  ("Mount Carleton Provincial Park", "parc provincial Mont-Carleton"),
  ("Service New Brunswick", "Service Nouveau-Brunswick"),
  ("NB Power", "Énergie NB"),
  ("Elections New Brunswick", "Élections Nouveau-Brunswick"),
  ("Legislative Assembly", "Assemblée législative"),
  ("Department of Health", "ministère de la Santé"),
  ("Department of Natural Resources", "ministère des Ressources naturelles"),
  ("Department of Social Development", "ministère du Développement social"),
  ("Department of Justice and Public Safety", "ministère de la Justice et de la Sécurité publique"),
  (
    "Department of Transportation and Infrastructure",
    "ministère des Transports et de l’Infrastructure",
  ),
  ("Emergency Measures Organization", "Organisation des mesures d’urgence"),
  ("Horizon Health Network", "Réseau de santé Horizon"),
  ("Vitalité Health Network", "Réseau de santé Vitalité"),
  ("Royal Canadian Mounted Police", "Gendarmerie royale du Canada"),
  ("Canada Post", "Postes Canada"),
  ("RCMP", "GRC"),
  ("HST", "TVH"),
  ("Atlantic Time", "heure de l’Atlantique"),
  ("Eastern Time", "heure de l’Est"),
  ("AST", "HNA"),
  ("ADT", "HAA"),
]
